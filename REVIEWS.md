# Reviews

## 2027-01-09, of ed89ec7

I read the code and typed into the built program on a terminal. I tried XML prologs and names, SVG in
HTML, odd links (a symlink, `%00`, a folder, the page itself), a page cut short, control characters, odd
colors and An+B, and resets that win, lose or have warnings, with `a` and going back. I also tried 7,500
random keys while resizing from 1×1 up, 100,000 elements in XHTML, a branch 50,000 deep and 5 MB values.
Nothing panicked, and hiding resets did as NOTES.md says. There was no browser to compare with. Expat
accepts the XML pages below.

Where only a sheet is given, the page is `<html><style>CSS</style><body><p>x</p></body></html>`, and the
screen is p's.

### Bugs, worst first
1. **An XML element is silently lost if its name begins with `_` or a letter outside ASCII.**
   - Input, as `p.xml`: `<doc><style>doc{color:red} élève{color:green}</style><élève><p>x</p></élève></doc>`
   - Right: p is green, inherited from `élève` (rule 4). The page is well formed, and NOTES.md says that
     `.xml` is read as XHTML.
   - Seen: p is `doc › p`, with `color: red` inherited from `doc`. The tree shows `<élève>` as doc's text,
     typing `élève` finds 0 matches, and `u` says “Nothing is unsupported or was skipped”. `<_a>` and
     `<名前>` are lost too, and so they are in `.xht`.
2. **A class, an id or an attribute after a pseudo-element doesn't drop its rule.**
   - Input: `p{color:green} p, a::before.x{color:red}`, and likewise with `a::before#x` or `a::before[x]`.
   - Right: green, with the second rule left out. CSS's grammar lets only a pseudo-class or pseudo-element
     follow a pseudo-element within a step, and NOTES.md says that a selector that breaks the grammar
     drops its whole rule. (It also says that only an unsupported pseudo-element's name and colons are
     judged, but both are right here, and the fault is in what follows.)
   - Seen: red wins, with no `(left out)` mark. `u` says only that `::before` isn't supported.
3. **A well-formed XHTML page is refused if its doctype has markup in an entity or a comment.**
   - Input, as `p.xht`: `<!DOCTYPE html [<!ENTITY a "<b>x</b>">]><html><p>x</p></html>`
   - Right: the tree is html and p. NOTES.md says that a doctype's entities aren't expanded, and this one
     isn't even used.
   - Seen: `p.xht:1: not well formed: </b> closes nothing`, and exit code 1.
     `<!DOCTYPE html [<!-- x > <p> -->]>` gives `<p> is never closed`.
4. **Writing `<br/>` for `<br>` in a `<foreignObject>` changes how the rest of an inline SVG is read.**
   - Input, as `p.html`:
     `<html><svg><foreignObject><br/></foreignObject><style>text{fill:red} svg &gt; text{fill:green}</style><text>x</text></svg></html>`
   - Right: text's `fill` is green, as the program itself says with `<br>`. The two spellings mean the same,
     and `&gt;` is `>` in an SVG's `<style>`.
   - Seen: `fill: red (1 left out)`, and `u` calls `svg &gt; text` malformed. A CDATA section after a
     comment in that `<style>` is lost as well.

### For the owner to decide
These may be deliberate, and most are in README.md or NOTES.md, but each can mislead a tester.

No warning on the element's screen, and nothing about it on `u`:
- **A prefixed `<style>` or `<link>` in XML isn't read.** With `h` bound to XHTML's namespace,
  `<style>text{color:red}</style><h:style>text{color:green}</h:style>` in a `.svg` gives red. NOTES.md
  says that a prefix is part of the name, but only of selectors.
- **Attributes that style an element are ignored,** which neither page says. Under `body{color:red}`, a p
  in `<font color=green>` is red, inherited from body.
- **A `<style>` in `<noscript>` applies,** as it would only with scripts off. Neither page says so.
- **A bad value that isn't judged wins:** `color:green; color:rgb(1,2)`, and
  `background-color:green; background:bluish`.
- **An alias doesn't compete.** `word-wrap:normal; overflow-wrap:anywhere` shows two winners.
- **Some inherited properties aren't passed down,** such as `interpolate-size` and `-webkit-hyphens`.

On `u`, but with no warning in sight on the element's screen:
- **A property that only skipped rules set isn't listed.** `@layer a{p{color:green}}` gives “No declaration
  reaches this element.”
- **A hidden reset hides its warning.** `p{font:12px serif} @media screen{p{font-weight:bold}}` counts
  font-weight as “Only reset”, though a browser makes it bold. So does a p inside an `a`, under
  `body{font:12px serif} a:hover{font-weight:bold}`.
- **`@namespace` and `@property` mark nothing.** `@namespace url(http://example.com/x); p{color:red}` makes
  p red, and a custom property with `inherits:false` is shown as inherited.
- **Other selectors that a browser refuses leave their lists alone.** After `p{color:green}`, red wins by
  `p, a:first-line b{color:red}`, or by `p, x|a{color:red}` with no `@namespace` for `x`.

Others:
- **An inherited row can lead to a screen that doesn't list its property.** With
  `body{font:12px serif} p{font-style:inherit}`, opening font-style's “inherited from body” shows a body
  with no font-style until `a` is pressed.
- **A sheet in Latin-1 is skipped whole,** with a warning, even with `@charset` and just a © in a comment.
- **Two very large inputs are slow.** On 100,000 siblings, opening a rule of 20,000 class selectors took
  38 s, and opening the last sibling under 10,000 rules like `.c1 ~ li` took 23 s. With 500 rules that
  have `~`, on 10,000 siblings, it took 0.2 s.
