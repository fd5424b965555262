# Which Style Rule Won

This is a full-screen terminal program for people who test pages against the CSS standards. It explains why
an element has a given color or font, without using a browser. You pick an element, and for each of its
properties you see the declaration that won, the ones that it beat, and why.

## Running it
From the project's folder, build the program and start it on the sample page:

    stet build
    tmp/main demo/page.html

It shows the page's elements as a tree. Type `/.note` to narrow the tree to that class, press Enter to keep
the selector, and press Enter again to open the first match. At 80 columns, the screen begins:

    html › body › main#content › p.note
    ────────────────────────────────────────────────────────────────────────────────
    color: royalblue ██ (1 left out)
        ✓ royalblue         (1,0,1) #content p      wins             base.css:4
        ✗ orange            (0,3,1) main > .note.…  fewer ids        base.css:6
        ✗ olive             (0,1,0) .note           fewer ids        page.html:7
        ✗ teal              (0,1,0) .note           fewer ids        base.css:7
        ✗ dimgray !important  only inherited from body
    font-family: Georgia, serif
      ↑ inherited from body

This paragraph is royal blue, because `#content p` has an id and the other selectors don't. The three numbers
are a selector's specificity: its ids, its classes and its tags. Body's gray loses even though it's important,
because it's only inherited. Press `q` to quit.

To look at a page of your own, run `tmp/main PAGE [SHEET...]`. The page has to be well-formed HTML in UTF-8, or
XHTML if it has a name such as `page.xht`. The program reads its `<style>` elements, relative `<link>`s and
`style` attributes, and then any other sheets that you name.

| Key | What it does |
|-|-|
| ↑ ↓, Page Up, Page Down, Home, End | Move. The lines below the list explain the selected row |
| `/` | Narrow the tree by typing a selector. Enter keeps it, and Esc clears it |
| Enter or → | Open an element into its properties, a property into all its rules, an inherited value into the ancestor responsible, or a rule into the elements that it matches |
| Esc or ← | Go back |
| `p`, `t` | Open the element's parent, or return to the tree |
| `a` | On an element, show what a shorthand only resets, or hide it again. The choice holds for every element |
| `r`, `u` | List every rule, or the unsupported selectors and all else that was skipped |
| `q` | Quit |

### What's left out
As in a browser, an invalid color or font is thrown away, and so is a whole rule with a selector such as
`a:bogus` or `a::before.x`. The program also skips what it doesn't support. A mark such as `(1 left out)` warns
you that one of these might have set the property. In the sample, it's a rule inside `@media print`. Open the
property to see what it was. An unsupported selector such as `a:hover` warns only on an `a`, and on what's
inside one.

### What's only reset
A `font`, a `background` or a border *only resets* the longhands that its value has no word for, as
`font: 12px serif` does `font-kerning`. Until you press `a`, an element's screen hides those, and counts the
hidden properties in a row such as `Only reset: 16 more (press a)`. If some of them have a warning, the row
says so, as in `Only reset: 16 more, 1 with something left out (press a)`.

There are three exceptions. A property that's listed anyway always shows its winner and the row that says where
it's inherited from, even if that's a reset, as in `font-weight: bold; font: 12px serif`. A property stays if an
unsupported selector might give it a value on that element. It also stays if you came to the screen by opening
its inherited value. Opening a property always lists everything.

## Selectors
| Kind | What's supported |
|-|-|
| Names | `*`, `tag`, `.class`, `#id` |
| Combinators | a space, `>`, `+`, `~`, and lists with commas |
| Attributes | `[name]`, and a value after `=`, `~=`, `\|=`, `^=`, `$=` or `*=`, with the flag `i` or `s` |
| Position | `:root`, `:first-child`, `:last-child`, `:only-child`, `:nth-child()`, `:nth-last-child()`, and the five `-of-type` forms |
| Content and links | `:empty`, `:link`, `:any-link` |
| Logic | `:not()`, `:is()` and `:where()`, of whole selectors, up to 32 deep |

## Limits
### What's listed on the `u` screen, but never applies
- Any other selector, such as `:hover`, `:has()`, `:nth-child(2 of p)` or a pseudo-element, never matches,
  even inside `:not()`.
- Nested rules, `all`, at-rules such as `@media` and `@import`, and a sheet whose `media` lists neither
  plain `all` nor plain `screen` are skipped.
- A linked sheet that isn't in UTF-8 is skipped whole, whatever its `@charset` says. So is a link such as
  `css\a.css` or `gone/../a.css`, which a browser would follow.
- Some skipped things put no warning on an element's screen: a malformed declaration such as
  `color: red !ie`, `@namespace`, `@property`, and an alternate sheet, even one that a browser would pick.
  A property that only skipped rules set isn't listed at all.

### Where the winner may not be a browser's
- There are no default styles, so an `h1` isn't bold unless a sheet says so. Attributes that style an
  element, as in `<font color=green>`, are ignored.
- Only the values of `color`, `background-color`, `font`, `font-size`, `font-weight` and `font-style` are
  judged, and not if they have a function in them. So `width: bluish`, `background: bluish`, `top: 2px]` and
  `color: rgb(1,2)` can win. A `(` that's never closed takes the rest of its sheet into the value.
- Only the shorthands in NOTES.md compete with their longhands. Others, such as `columns`, compete only under
  their own names, as do aliases such as `word-wrap` and logical properties such as `margin-inline`.
- A few inherited properties aren't passed down, such as `interpolate-size` and `-webkit-hyphens`.
  `revert-layer` is the same as `unset`, even in a `style` attribute.
- A few selectors that a browser refuses leave the rest of their list alone, as in `p, x|a` with no
  `@namespace` for `x`.
- There's no quirks mode, so the case of a class or an id matters even in a page with no doctype.
- The page is read as written. No `<body>` or `<tbody>` is added, and nothing is rearranged, so `p > div` can
  match. Every element that isn't void has to be closed.
- A `<style>` applies even in `<noscript>` or `<math>`, or in another XML namespace, and so does a `<link>` in
  `<svg>`. One with a prefix, such as `<h:style>`, isn't read.
- `<base>` is ignored, and `..` in a link starts from where a symlinked folder really is.
- XHTML has to be in UTF-8, whatever encoding it declares, and the entities and default attributes that its
  doctype declares aren't used. Its names match in any ASCII case, so `<Style>` and `STYLE=` apply. Some XHTML
  that a browser would refuse, such as `<p a=1 a=2>`, is explained anyway.
- **A bug:** in HTML, `<br/>` in a `<foreignObject>` gets the rest of that SVG misread, so `&gt;` or a CDATA
  section in its `<style>` can lose a rule. Write `<br>` there.

### Where the winner is right, but its row misleads
- **A bug:** a `font` isn't split if a family has the word `var`, as in `16px Inter var`, so all 19 of its
  properties are listed. Put the name in quotes.
- **A bug:** after a comment of several lines in an inline SVG's `<style>`, rules are given too early a line.
- **A bug:** in an XHTML `<style>`, each `&#10;` moves the later rules down a line.
- **A bug:** if a link's query has a slash, as in `a.css?v=1/2`, its rows name the sheet `2`.
- At 80 columns, an ancestor's long list of classes can push the element's own name out of the title, and a
  file name as long as `stylesheet.css` cuts off a row's line number. Open the rule to see it.
- The `Only reset` row says only how many of its properties have something left out. Press `a` to see which.

### What's slow
On a page with 100,000 siblings, it can take from 20 seconds to a minute to open a rule that has 20,000
selectors, or to open the last sibling under 10,000 rules like `.c1 ~ li`.

NOTES.md has the finer points of the rules.

## What's proved
A proof holds for every page and sheet, and not just for those that someone tried. The proofs here cover the
middle of the job. They begin once the page and its rules have been read, and end with the rows that a screen
will list. Reading the files and putting the rows into words are only tested, so a page or a selector that's
misread can still get a wrong winner, as one of the bugs above does. Below, a “rule” is one that was read,
and not one that was skipped, such as a rule inside `@media`.

**When you open an element or a property**
- A declaration competes just if its rule matches the element or an ancestor, and it competes only once.
- Each declaration is listed below those that beat it. The nearer element counts first, then importance, then
  being in a `style` attribute, then specificity part by part, and then source order.
- A loser names the real winner on its element, and its reason is the first of those on which they differ.
- A property's screen has every declaration on the element and on its ancestors. With resets shown, an
  element's screen has its own declarations, and below them those on the ancestor responsible for the value.

**When a value is inherited**
- The element's own winner is used, unless it asks to inherit. Otherwise the value comes from the nearest
  ancestor whose winner doesn't ask to inherit, so long as every element in between passes it down.
- The inherited row opens that ancestor, which lists the same declaration as its winner.
- An inherited value that's shown as beaten is the one that the element would otherwise have had. With resets
  shown, it's listed whenever there is one.

**When resets are hidden**
- Just two things are hidden: resets that lost, and properties that have nothing but resets under them. All the
  other rows stay, in order, so a listed property keeps its winner and the row that opens its ancestor.
- Such a property stays if its inherited value led to the screen, or if an unsupported selector might give it a
  value on that very element. No other warning keeps it.
- If any properties are hidden, one row says how many, and how many of them have something left out.

**When you type a selector or open a rule**
- The narrowed tree has just the matches and their ancestors, in order, and only the matches are marked.
- A rule lists exactly the elements on which it competes, each once and in order.
- A supported selector matches by a plain definition of CSS's rules, which is at the top of src/matching.stet.
  `:is()` and `:where()` find just the elements that their members do, and `:not()` finds just the others.
- Specificity counts the ids, then the classes, attributes and pseudo-classes, and then the tags. `:is()` and
  `:not()` count as their most specific member, and `:where()` counts as nothing. A rule with a list of
  selectors competes as the most specific one that matches.
- Working out a rule's rows always ends, and doesn't crash unless memory or the stack runs out.

**When something is unsupported**
- A selector is supported just if it fits the grammar in src/small_set.stet, and no selector in its list is
  malformed by that grammar, as `a::before.x` is.
- One unsupported part gets its whole selector refused, even inside `:not()`. The exception is a part of a bad
  member, which `:is()` and `:where()` ignore.
- A rule's refused selectors match nothing, and all of them are on the `u` screen.
- When the program skips something, it notes which properties and elements that might affect. A property's
  “Left out” list has just the items that were noted for it, on the element or an ancestor, each once. The
  number in its heading is the length of that list.

These statements hold if the program doesn't crash, and a crash is only ruled out where they say so. That a
declaration competes only once also relies on no shorthand naming a longhand twice. The program checks that
whenever it makes a shorthand's list, so it isn't proved.

## What's only tested
- **Reading the page.** That covers its tree, attributes, classes and line numbers, and which elements are empty.
- **Reading CSS.** That covers splitting a sheet into tokens and rules, finding `!important`, and counting lines.
  It also covers which sheets apply, and that rules and skipped items are put in source order.
- **Reading a selector.** It's only tested that each part is read as the right one, such as `+` and not `~`, and
  that a list in parentheses ends up with the right members. So are finding a list's commas and a closing
  parenthesis, the spellings of An+B, splitting a value into words for `~=`, and which pseudo-classes and
  pseudo-elements exist. So is that typing a rule's selector finds the same elements as the rule.
- **Invalid values.** The tests check which values are invalid, which rule each belongs to, and that deleting one
  changes no winner.
- **Warnings.** The tests check that everything else that's skipped is listed, and that the notes on what it might
  affect are right, so that no warning is lost.
- **What CSS says of each property.** The proofs take it on trust which properties are inherited, what `inherit`,
  `initial` and `unset` mean, what a shorthand sets, how its value is split, and what it only resets.
- **The screen and the keys.** That covers all the wording, including a loser's reason, and that a mark stays in
  sight. It covers the order of properties, where the `Only reset` row goes, an element's children, and a rule's
  selectors and declarations. It also covers that `a` shows and hides resets, and that a screen remembers which
  property led to it and lists that one first.
- **Having enough stack.** The tests try selectors that are nested to the limit of 32.

Besides fixed examples, the tests generate pages and sheets, and compare the winners with those of a slow, plain
model of the cascade. They also walk through those pages' screens, with resets shown and hidden, and compare every
row. Generated XHTML pages have to come back with the names and values that they were written from.

A script, test/run.stet, types into the built program on very large inputs, such as 100,000 elements with 10,000
rules, 10,000 fonts on one element, and XHTML with 100,000 attributes and wrapped lines. It allows `li ~ li` and
`:nth-last-of-type(2n)` a second for each screen on 100,000 siblings.

Nothing has been compared with a browser. The tables of properties, keywords and pseudo-classes, and their tests,
were written from memory of the standards.

To check it all, run `stet prove --thorough` and then `stet test --thorough --scripts`.

## Where things are
| In src/ | What they have |
|-|-|
| page, page_builder, html_reader, xml_reader | The tree of elements, and reading one from HTML or XHTML |
| tokens, sheets | Reading CSS into rules |
| selectors, specificities, selector_parser, pseudos | What a selector is, how specific it is, reading one, and which pseudo-classes and pseudo-elements exist |
| combinators, siblings, formulas, comparisons | What the parts of a selector mean: relatives, positions, An+B and attribute values |
| values, shorthands, keywords | Which values are invalid, what a shorthand sets, and the words that those two share |
| document, load | A page with its sheets in source order, and reading those from files |
| matching, cascade, properties, explain | Which rules apply, which wins, and what's inherited |
| left_out | What was skipped but might have set a property |
| screens, resets, app | Each screen's rows, which of them are hidden, and the way between screens |
| wording, details, view, main | The text, the layout and keys, and the terminal |
| standard, small_set, true_rows, proofs/ | The definitions and lemmas that only claims use |
| model, model_screens and crowds (.tests) | The plain model, what it expects on screen, and pages to try |
| on_screen/ | Tests that press keys and read the screen, by topic. tester.tests has their helpers |
