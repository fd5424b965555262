# Which Style Rule Won

A full-screen terminal program that explains why an element of a page has a given color or font.
It opens each style property into the rules that competed to set it, without using a browser.

    stet build
    tmp/main demo/page.html

Type `/`, `.note`, Enter and Enter, and the screen begins:

    html › body › main#content › p.note
    ────────────────────────────────────────────────────────────────────────────────
    color: royalblue ██ (1 left out)
        ✓ royalblue         (1,0,1) #content p      wins             base.css:4
        ✗ orange            (0,3,1) main > .note.…  fewer ids        base.css:6
        ✗ olive             (0,1,0) .note           fewer ids        page.html:7
        ✗ teal              (0,1,0) .note           fewer ids        base.css:7
        ✗ dimgray !important  only inherited from body
    font-family: Georgia, serif
      ↑ inherited from body

The arguments are `PAGE [SHEET...]`. The page is well-formed HTML in UTF-8, or XHTML if it has a name
such as `page.xht`. Its `<style>` elements, relative `<link>`s and `style` attributes are read, and
then any other sheets that you name.

| Key | What it does |
|-|-|
| ↑ ↓, Page Up, Page Down, Home, End | Move. The lines below the list explain the selected row |
| `/` | Narrow the tree by typing a selector. Enter keeps it, and Esc clears it |
| Enter or → | Open an element into its properties, a property into all its rules, an inherited value into the ancestor responsible, or a rule into the elements that it matches |
| Esc or ← | Go back |
| `p`, `t` | Open the element's parent, or return to the tree |
| `a` | On an element, show what a shorthand only resets, or hide it again. The choice holds for every element |
| `r`, `u` | List every rule, or the unsupported selectors and all else that was skipped |
| `q` | Quit |

As in a browser, an invalid color or font is thrown away, and so is a whole rule with a selector such as
`a:bogus` or `a::before.x`. `(1 left out)` warns that something was skipped that might have set the
property, such as an invalid value, a refused selector or an `@media`. Open the property to see it. An
unsupported selector such as `a:hover` warns only on an `a`, and on what's inside one.

A `font`, a `background` or a border *only resets* the longhands that its value has no word for, as
`font: 12px serif` does `font-kerning`. An element's screen hides those, and counts the properties that
went in a row such as `Only reset: 16 more (press a)`. If some of those have a warning, it says so, as in
`Only reset: 16 more, 1 with something left out (press a)`. A reset is still shown if it's the winner of a
property that's listed anyway, as in `font-weight: bold; font: 12px serif`. A property also stays if an
unsupported selector might give it a value on that element, or if you came by opening its inherited value.
Opening a property always lists everything.

## Selectors
| Kind | What's supported |
|-|-|
| Names | `*`, `tag`, `.class`, `#id` |
| Combinators | a space, `>`, `+`, `~`, and lists with commas |
| Attributes | `[name]`, and a value after `=`, `~=`, `\|=`, `^=`, `$=` or `*=`, with the flag `i` or `s` |
| Position | `:root`, `:first-child`, `:last-child`, `:only-child`, `:nth-child()`, `:nth-last-child()`, and the five `-of-type` forms |
| Content and links | `:empty`, `:link`, `:any-link` |
| Logic | `:not()`, `:is()` and `:where()`, of whole selectors, up to 32 deep |

## Limits
### What's listed on the `u` screen, but never applies
- Any other selector, such as `:hover`, `:has()`, `:nth-child(2 of p)` or a pseudo-element, never matches,
  even inside `:not()`.
- Nested rules, `all`, at-rules such as `@media` and `@import`, and a sheet whose `media` lists neither
  plain `all` nor plain `screen` are skipped.
- A sheet that isn't in UTF-8 is skipped whole, whatever its `@charset` says. So is a link such as
  `css\a.css` or `gone/../a.css`, which a browser would follow.
- Some skipped things put no warning on an element's screen: a malformed declaration such as
  `color: red !ie`, `@namespace`, `@property`, and an alternate sheet, even one that a browser would pick.
  A property that only skipped rules set isn't listed at all.

### Where the winner may not be a browser's
- There are no default styles, so an `h1` isn't bold unless a sheet says so. Attributes that style an
  element, as in `<font color=green>`, are ignored.
- Only the values of `color`, `background-color`, `font`, `font-size`, `font-weight` and `font-style` are
  judged, and not if they have a function in them. So `width: bluish`, `background: bluish`, `top: 2px]` and
  `color: rgb(1,2)` can win. A `(` that's never closed takes the rest of its sheet into the value.
- Only the shorthands in NOTES.md compete with their longhands. Others, such as `columns`, compete only under
  their own names, as do aliases such as `word-wrap` and logical properties such as `margin-inline`.
- A few inherited properties aren't passed down, such as `interpolate-size` and `-webkit-hyphens`.
  `revert-layer` is the same as `unset`, even in a `style` attribute.
- A few selectors that a browser refuses leave the rest of their list alone, as in `p, x|a` with no
  `@namespace` for `x`.
- There's no quirks mode, so the case of a class or an id matters even in a page with no doctype.
- The page is read as written. No `<body>` or `<tbody>` is added, and nothing is rearranged, so `p > div` can
  match. Every element that isn't void has to be closed.
- A `<style>` applies even in `<noscript>` or `<math>`, or in another XML namespace, and so does a `<link>` in
  `<svg>`. One with a prefix, such as `<h:style>`, isn't read.
- `<base>` is ignored, and `..` in a link starts from where a symlinked folder really is.
- XHTML has to be in UTF-8, whatever encoding it declares, and the entities and default attributes that its
  doctype declares aren't used. Its names match in any ASCII case, so `<Style>` and `STYLE=` apply. Some XHTML
  that a browser would refuse, such as `<p a=1 a=2>`, is explained anyway.
- **A bug:** in HTML, `<br/>` in a `<foreignObject>` gets the rest of that SVG misread, so `&gt;` or a CDATA
  section in its `<style>` can lose a rule. Write `<br>` there.

### Where the winner is right, but its row misleads
- **A bug:** a `font` isn't split if a family has the word `var`, as in `16px Inter var`, so all 19 of its
  properties are listed. Put the name in quotes.
- **A bug:** after a comment of several lines in an inline SVG's `<style>`, rules are given too early a line.
- **A bug:** in an XHTML `<style>`, each `&#10;` moves the later rules down a line.
- **A bug:** if a link's query has a slash, as in `a.css?v=1/2`, its rows name the sheet `2`.
- At 80 columns, an ancestor's long list of classes can push the element's own name out of the title, and a
  file name as long as `stylesheet.css` cuts off a row's line number. Open the rule to see it.
- The `Only reset` row says only how many of its properties have something left out. Press `a` to see which.

### What's slow
On a page with 100,000 siblings, it can take from 20 seconds to a minute to open a rule that has 20,000
selectors, or to open the last sibling under 10,000 rules like `.c1 ~ li`.

NOTES.md has the finer points of the rules.

## What's proved
The proofs cover the work from the page and its rules, as they were read, to each screen's rows. Reading
them and putting the rows into words are only tested, so a page or a selector that's misread can still get a
wrong winner. The limits above have the known cases. What's skipped, such as a rule inside
`@media`, isn't a rule here.

- **What competes.** Every declaration of a property competes, once, if its rule matches the element or
  an ancestor, and no other does. A rule competes on exactly the elements that it opens into, and lists
  each once, in order.
- **What wins.** A declaration is listed below those that beat it. The nearer element counts first, then
  importance, a `style` attribute, specificity part by part, and source order. A loser names the real winner
  on its element, and its reason is the first of those on which they differ. A property's screen has the
  declarations on the element and on every ancestor. With resets shown, an element's screen has its own,
  and below them those on the ancestor responsible.
- **What's inherited.** The element's own winner is used unless it asks to inherit. Otherwise the value
  comes from the nearest ancestor whose winner doesn't ask to, if every element in between passes it down,
  and its row opens that ancestor, which lists that same declaration as its winner. An inherited value
  that's shown as beaten is the one that the element would have had. With resets shown, it's there whenever
  there is one.
- **What's hidden.** Hiding takes out just the resets that lost, and the properties that have only resets
  under them. Such a property stays if its inherited value led to the screen, or if an unsupported selector
  might give it a value on that very element, but no other warning keeps it. The other rows stay, in order,
  so a listed property keeps its winner and the row that opens its ancestor. If any properties went, one row
  has their number, and how many of them had something left out.
- **What matches.** Once a supported selector has been read into parts, it matches as the top of
  src/matching.stet defines. `:is()` and `:where()` find just the elements that their members do, and
  `:not()` just the others. That each part is read as the right one, such as `+` and not `~`, is only tested.
- **How specific it is.** Specificity counts the ids, then the classes, attributes and pseudo-classes, and
  then the tags. `:is()` and `:not()` count as their most specific member, and `:where()` as nothing. A
  list competes as its most specific selector that matches.
- **What's refused.** A selector is supported only if it's in the small set that src/small_set.stet
  defines, and a list of only those is never refused. An unsupported part gets its whole selector refused,
  even inside `:not()`, unless it's in a bad member that `:is()` or `:where()` ignores. A rule's refused
  selectors match nothing, and are all on the `u` screen. The rest of its list is refused too just if one
  is malformed by that file's grammar, as `a::before.x` is.
- **What's left out.** As an item is skipped, the program notes which properties and elements it might
  affect. A property's screen ends with just the items that were noted for it, on that element or an
  ancestor, each once, and its heading has their number. That those notes are right, so that no warning is
  lost, is only tested.
- **The narrowed tree** is exactly the matches and their ancestors, in order, with just the matches marked.
- **Working out a rule's rows** always ends, and never crashes unless memory or the stack runs out. That the
  stack is enough is only tested, on selectors nested to the limit of 32. A crash anywhere else, even in
  drawing those rows, isn't ruled out, and the rules above hold when there's none.

“What competes” relies on a shorthand never naming a longhand twice, which is checked on every call.

## What's only tested
- Reading: the page's tree, attributes and classes, CSS's tokens, splitting a sheet into rules and a list
  at its commas, finding a closing parenthesis, An+B's spellings, what each part of a supported selector
  stands for, which members a list in parentheses ends up with, which pseudo-classes and pseudo-elements
  are known, reading `!important`, and line numbers.
- Which elements are empty, and splitting a value into words for `~=`.
- That typing a rule's selector reads as the same selector, and so finds the same elements.
- Which values are invalid, which rule each is in, and that it's kept out, so deleting it changes nothing.
- Which sheets apply, that their rules and what's skipped are put in source order, listing all else
  that's skipped, and which properties that might have set.
- What each shorthand sets and how its value is split, which properties are inherited, and what
  `inherit`, `initial` and `unset` mean. The proofs take those from the code.
- Which longhands a value only resets, where the `Only reset` row goes, and that `a` shows and hides them.
- That a screen remembers which property led to it, after `a` and on going back, and lists that one first.
- The words on the screen, including those for a reason, that a mark stays in sight, the order of
  properties, an element's list of children, a rule's lists of selectors and declarations, and the keys.

Generated pages with `<style>`, linked and named sheets are compared with a plain model of the cascade, and
so is every row on a walk through their screens, with resets shown and hidden. test/run.stet types into the
built program with 100,000 elements and 10,000 rules, and gives `li ~ li` and `:nth-last-of-type(2n)` a
second for each screen on 100,000 siblings. It also presses `a` under 10,000 fonts, and opens an XHTML page
with 100,000 elements, attributes and wrapped lines. Generated XHTML pages are expected to have the names
and values that they were written from. Nothing has been compared with a browser, and the tables of
properties, keywords and pseudo-classes, and their tests, were written from memory of the standards.

## Where things are
| In src/ | What they have |
|-|-|
| page, xml, tokens, selectors, sheets, shorthands | Reading HTML and CSS |
| combinators, siblings, formulas, comparisons | What the parts of a selector mean: relatives, positions, An+B and attribute values |
| values, pseudos | Which values are invalid, and which pseudo-classes and pseudo-elements exist |
| document, load | A page with its sheets in source order, and reading those from files |
| matching, cascade, properties, explain | Which rules apply, which wins, and what's inherited |
| left_out | What was skipped but might have set a property |
| screens, resets, app | Each screen's rows, which of them are hidden, and the way between screens |
| wording, details, view, main | The text, the layout and keys, and the terminal |
| standard, small_set, true_rows, proofs/ | The definitions and lemmas that only claims use |
| model, model_screens and crowds (.tests) | The plain model, what it expects on screen, and pages to try |
