# Reviews

Fixed since these were written: the first review's bugs 1, 2 and 3, the second's bug 1, and of the gaps, the
warning that a hidden reset hid, `a:first-line b`, and the inherited row that led to a screen without its property.

## 2027-01-09, of ed89ec7

I read the code and typed into the built program on a terminal. I tried XML prologs and names, SVG in
HTML, odd links (a symlink, `%00`, a folder, the page itself), a page cut short, control characters, odd
colors and An+B, and resets that win, lose or have warnings, with `a` and going back. I also tried 7,500
random keys while resizing from 1×1 up, 100,000 elements in XHTML, a branch 50,000 deep and 5 MB values.
Nothing panicked, and hiding resets did as NOTES.md says. There was no browser to compare with. Expat
accepts the XML pages below.

Where only a sheet is given, the page is `<html><style>CSS</style><body><p>x</p></body></html>`, and the
screen is p's.

### Bugs, worst first
1. **An XML element is silently lost if its name begins with `_` or a letter outside ASCII.**
   - Input, as `p.xml`: `<doc><style>doc{color:red} élève{color:green}</style><élève><p>x</p></élève></doc>`
   - Right: p is green, inherited from `élève` (rule 4). The page is well formed, and NOTES.md says that
     `.xml` is read as XHTML.
   - Seen: p is `doc › p`, with `color: red` inherited from `doc`. The tree shows `<élève>` as doc's text,
     typing `élève` finds 0 matches, and `u` says “Nothing is unsupported or was skipped”. `<_a>` and
     `<名前>` are lost too, and so they are in `.xht`.
2. **A class, an id or an attribute after a pseudo-element doesn't drop its rule.**
   - Input: `p{color:green} p, a::before.x{color:red}`, and likewise with `a::before#x` or `a::before[x]`.
   - Right: green, with the second rule left out. CSS's grammar lets only a pseudo-class or pseudo-element
     follow a pseudo-element within a step, and NOTES.md says that a selector that breaks the grammar
     drops its whole rule. (It also says that only an unsupported pseudo-element's name and colons are
     judged, but both are right here, and the fault is in what follows.)
   - Seen: red wins, with no `(left out)` mark. `u` says only that `::before` isn't supported.
3. **A well-formed XHTML page is refused if its doctype has markup in an entity or a comment.**
   - Input, as `p.xht`: `<!DOCTYPE html [<!ENTITY a "<b>x</b>">]><html><p>x</p></html>`
   - Right: the tree is html and p. NOTES.md says that a doctype's entities aren't expanded, and this one
     isn't even used.
   - Seen: `p.xht:1: not well formed: </b> closes nothing`, and exit code 1.
     `<!DOCTYPE html [<!-- x > <p> -->]>` gives `<p> is never closed`.
4. **Writing `<br/>` for `<br>` in a `<foreignObject>` changes how the rest of an inline SVG is read.**
   - Input, as `p.html`:
     `<html><svg><foreignObject><br/></foreignObject><style>text{fill:red} svg &gt; text{fill:green}</style><text>x</text></svg></html>`
   - Right: text's `fill` is green, as the program itself says with `<br>`. The two spellings mean the same,
     and `&gt;` is `>` in an SVG's `<style>`.
   - Seen: `fill: red (1 left out)`, and `u` calls `svg &gt; text` malformed. A CDATA section after a
     comment in that `<style>` is lost as well.

### For the owner to decide
These may be deliberate, and most are in README.md or NOTES.md, but each can mislead a tester.

No warning on the element's screen, and nothing about it on `u`:
- **A prefixed `<style>` or `<link>` in XML isn't read.** With `h` bound to XHTML's namespace,
  `<style>text{color:red}</style><h:style>text{color:green}</h:style>` in a `.svg` gives red. NOTES.md
  says that a prefix is part of the name, but only of selectors.
- **Attributes that style an element are ignored,** which neither page says. Under `body{color:red}`, a p
  in `<font color=green>` is red, inherited from body.
- **A `<style>` in `<noscript>` applies,** as it would only with scripts off. Neither page says so.
- **A bad value that isn't judged wins:** `color:green; color:rgb(1,2)`, and
  `background-color:green; background:bluish`.
- **An alias doesn't compete.** `word-wrap:normal; overflow-wrap:anywhere` shows two winners.
- **Some inherited properties aren't passed down,** such as `interpolate-size` and `-webkit-hyphens`.

On `u`, but with no warning in sight on the element's screen:
- **A property that only skipped rules set isn't listed.** `@layer a{p{color:green}}` gives “No declaration
  reaches this element.”
- **A hidden reset hides its warning.** `p{font:12px serif} @media screen{p{font-weight:bold}}` counts
  font-weight as “Only reset”, though a browser makes it bold. So does a p inside an `a`, under
  `body{font:12px serif} a:hover{font-weight:bold}`.
- **`@namespace` and `@property` mark nothing.** `@namespace url(http://example.com/x); p{color:red}` makes
  p red, and a custom property with `inherits:false` is shown as inherited.
- **Other selectors that a browser refuses leave their lists alone.** After `p{color:green}`, red wins by
  `p, a:first-line b{color:red}`, or by `p, x|a{color:red}` with no `@namespace` for `x`.

Others:
- **An inherited row can lead to a screen that doesn't list its property.** With
  `body{font:12px serif} p{font-style:inherit}`, opening font-style's “inherited from body” shows a body
  with no font-style until `a` is pressed.
- **A sheet in Latin-1 is skipped whole,** with a warning, even with `@charset` and just a © in a comment.
- **Two very large inputs are slow.** On 100,000 siblings, opening a rule of 20,000 class selectors took
  38 s, and opening the last sibling under 10,000 rules like `.c1 ~ li` took 23 s. With 500 rules that
  have `~`, on 10,000 siblings, it took 0.2 s.

## 2027-01-09, of ef432ac

The code is as it was, so all of the above still stands. I looked elsewhere, by typing into the built program:
- XML attribute values and prologs, raw text such as `<textarea>`, and the HTML that follows an `<svg>` or `<math>`.
  On 150 generated XHTML pages, each element's name, depth and line agreed with Expat's.
- Recovery from broken CSS, escapes, spellings of numbers, and splitting `font`.
- Folders with odd names, links with `..`, `%` or a query, and a sheet that's given twice or through a pipe.
- Pasting, bursts of keys, no matches, going back after scrolling, Ctrl-Z, SIGTERM and SIGHUP, and long names
  at 80 columns.
- A 7.7 MB sheet of 200,000 rules, 50,000 custom properties, 20,000 links and a table of 630,000 elements. Loading
  and each screen took about a second at most.

Nothing panicked. There was no browser to compare with, so what's said of one is from the standards. Where only
a sheet is given, the page and the screen are as above.

### Bugs, worst first
1. **In XHTML, a line break or a tab in an attribute's value isn't read as a space, which changes the winner.**
   - Input, as `p.xht`:

         <html><style>p{color:red} [title="a b"]{color:green}</style><p title="a
         b">x</p></html>

   - Right: green. XML turns each line break or tab that's written in a value into a space (XML 1.0, 3.3.3), and
     Expat reads this one as `a b`. NOTES.md says that, as in a browser, such a page is XHTML.
   - Seen: red wins, the second rule doesn't compete, and `u` says “Nothing is unsupported or was skipped”.
     A tab does the same.
   - It also loses a wrapped `style` attribute. Under `body{color:red}`, a p with
     `style="font-family:'Times New Roman'; color:green"` is green. With a line break after `New`, it's red,
     inherited from body, with no `(left out)` mark. `u` says that a string isn't closed.
2. **A `font` isn't split if a family's name has the word `var`, so its resets aren't hidden.**
   - Input: `body{font:16px Inter var, sans-serif}`. `Inter var` is a real font's name, and there's no `var()` here.
   - Right: font-family and `font-size: 16px`, and then `Only reset: 17 more (press a)`, as the program itself
     gives for `"Inter var"` in quotes, or for `Inter vat`. NOTES.md says that `font` only resets what its value
     has no word for.
   - Seen: all 19 properties are listed, each “as set by font: 16px Inter var, sans-serif”, and there's no
     `Only reset` row. That's the screen that the ticket asked to be rid of.
3. **After a comment in an inline SVG's `<style>`, rules are given the wrong line.**
   - Input, as `p.html`:

         <html><svg><style>
         <!-- a
         b
         c -->
         text{fill:green}</style><text>x</text></svg></html>

   - Right: text's `fill` is from line 5, as the program itself says if the page is named `p.xht`.
   - Seen: `p.html:3`, which is inside the comment.
4. **A sheet is misnamed if its link's query has a slash.**
   - Input: `<html><link rel=stylesheet href="a.css?v=1/2"><p>x</p></html>`, where a.css is `p{color:green}`.
   - Right: the winner's row names a.css, line 1.
   - Seen: green wins, but its row gives the place as `2:1`.

### For the owner to decide
No warning on the element's screen, and nothing about it on `u`:
- **A page with no doctype isn't read in quirks mode,** which neither page says. There a browser ignores the case
  of classes and ids. `p{color:red} .Note{color:green}` leaves `<p class=note>` red.
- **An unmatched bracket doesn't stop a declaration from winning.** `p{color:green} p{color:rgb(0,0,0))}` shows
  `rgb(0,0,0))` as the winner, and `top:1px; top:2px]` shows `2px]`. No property takes such a value, so this needs no
  table of values. With `p{color:rgb(0,0,0} p{color:green}`, the rest of the sheet becomes the winning color.
- **Some things that a browser doesn't take for styles apply.** Each of these beats an earlier `p{color:green}`:
  a `<style>` in `<math>` or a `<link>` in `<svg>`, and in XHTML `<Style>`, `STYLE="color:red"` or
  `<style xmlns="urn:x">`.
- **XHTML that a browser would refuse is explained anyway,** such as `<p a=1 a=2>x & y < z</P>`.
- **HTML that a browser would rearrange is taken as written.** `p > div` matches in `<p><div>x</div></p>`, and
  a p after a stray `</br>` is still `:first-child`. NOTES.md only says that no `<body>` or `<tbody>` is added.
- **`..` in a link follows a symlinked folder.** If `t` leads to `real/t`, then `../a.css` in `t/p.html` is
  `real/a.css`. A browser takes the `a.css` beside `t`.

Skipped, though a browser would apply it:
- **An alternate sheet that has the preferred sheet's title,** or one that `<meta http-equiv=Default-Style>` picks.
  The other sheet's value wins with no `(left out)` mark.
- **A link such as `css\a.css` or `gone/../a.css`,** which does get a warning.

At 80 columns:
- **The title can lose the element's name.** Under
  `<body class="home page-template page-template-default logged-in admin-bar no-customize-support">`, the screens
  of a p and of its parent div both have the title `html › body.home.page-template…`, cut at the edge, and nothing
  else on them says whose they are.
- **A row's line number is cut off** if its file has a name as long as `stylesheet.css`. A long value, such as
  Bootstrap's list of fonts, pushes it out of the lines below too, so only opening the rule shows it.
