# Which Style Rule Won

A full-screen terminal program that explains why an element of a page has a given color or font.
It opens each style property into the rules that competed to set it, without using a browser.

    stet build
    tmp/main demo/page.html

Type `/`, `.note`, Enter and Enter, and the screen begins:

    html › body › main#content › p.note
    ────────────────────────────────────────────────────────────────────────────────
    color: royalblue ██
        ✓ royalblue         (1,0,1) #content p      wins             base.css:4
        ✗ orange            (0,3,1) main > .note.…  fewer ids        base.css:6
        ✗ olive             (0,1,0) .note           fewer ids        page.html:7
        ✗ teal              (0,1,0) .note           fewer ids        base.css:7
        ✗ dimgray !important  only inherited from body
    font-family: Georgia, serif
      ↑ inherited from body

The arguments are `PAGE [SHEET...]`. The page is well-formed HTML or XHTML in UTF-8. Its `<style>`
elements, relative `<link>`s and `style` attributes are read, and then any other sheets that you name.

| Key | What it does |
|-|-|
| ↑ ↓, Page Up, Page Down, Home, End | Move. The lines below the list explain the selected row |
| `/` | Narrow the tree by typing a selector. Enter keeps it, and Esc clears it |
| Enter or → | Open an element into its properties, a property into all its rules, an inherited value into the ancestor responsible, or a rule into the elements that it matches |
| Esc or ← | Go back |
| `p`, `t` | Open the element's parent, or return to the tree |
| `r`, `u` | List every rule, or the unsupported selectors and all else that was skipped |
| `q` | Quit |

The supported selectors are `*`, `tag`, `.class`, `#id`, `[name]`, `[name=value]` and `:root`, joined
by a space or `>`, in lists with commas. Any other is listed and never matches. At-rules such as
`@media` and `@import` are listed and never apply. NOTES.md has the finer points.

## What's proved
- Of the declarations that were gathered for a property, none is lost in ranking, and none is ranked
  below one that it beats by importance, then specificity part by part, then source order.
- A declaration on the element ranks above every inherited one, and the element's winner is the one
  used unless it asks to inherit.
- Otherwise the value is traced to the nearest ancestor whose winner doesn't ask to inherit, if every
  element in between passes it down.
- Given which elements fit each part of a selector, such as `p.note`, its spaces and `>`s match just
  what CSS says. A list competes as its most specific selector that matches.
- A selector that was read as unsupported matches nothing.

## What's only tested
Reading pages, sheets and selectors, whether an element fits one part of a selector, counting
specificity, listing what's skipped, gathering the declarations, shorthands, which properties are
inherited, and the screens. Generated pages and sheets are compared with a plain model of the cascade,
and test/run.stet types into the built program with 100,000 elements and 10,000 rules. Nothing has
been compared with a browser.

## Where things are
| In src/ | What they have |
|-|-|
| page, tokens, selectors, sheets, shorthands | Reading HTML and CSS |
| document, load | A page with its sheets in source order, and reading those from files |
| matching, cascade, properties, explain | Which rules apply, which wins, and what's inherited |
| screens, app | Each screen's rows, and the way between screens |
| wording, details, view, main | The text, the layout and keys, and the terminal |
