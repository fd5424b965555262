# Notes

## Open questions about the spec
There are none.

## Rules that must always hold
1. Importance, then specificity, then source order decide which declaration wins.
2. Specificity is compared part by part: no number of classes beats an id, and no number of tags
   beats a class.
3. A declaration on the element always beats an inherited value, even an important one.
4. An inherited value leads to the ancestor that is responsible for it, and opening it always shows the
   declaration that's responsible.
5. A rule competes on exactly the elements that it opens into, which are those that typing its
   selector finds.
6. An unsupported selector is listed. One with an unsupported part never matches, even through
   `:not()`, and never loses its warning on an element that it could match.
7. What's left out never competes, so deleting an invalid declaration changes no winner on any element.
8. A value that's valid by the rules below is never dropped.
9. A heading's count of what's left out agrees with its property's list.
10. For any supported list S, `:is(S)` and `:where(S)` match just the elements that S does, and
    `:not(S)` matches just the others.
11. A property that an element lists shows its winning declaration above those it beat.
12. Hiding resets changes only an element's screen, and only if a reset is on it. With resets shown,
    nothing is hidden.
13. Hiding resets never takes away a warning without saying so. In the `Only reset` row, the first number
    is how many properties `a` adds, and the second is how many of those then have a mark.
14. A well-formed XHTML page in UTF-8 has the elements and attribute values that XML gives it, apart from
    what's inside a `<template>` or declared by its doctype. Unlike XML's, its names match in any ASCII case.

## Other rules
These are the ones that neither SPEC.md nor README.md gives.

### The page
- A well-formed page has one root, and closes its elements in order. `<div/>` is an empty element. Any
  other page is refused with its line, and exit code 1. What's inside a `<template>` is left out.
- In HTML, a tag's name begins with an ASCII letter, so `<élève>` is text, and a `<style>` may be wrapped
  in one CDATA section.
- A page is XHTML if its name ends in `.xht`, `.xhtml`, `.xml` or `.svg`. Then:
  - no element is void, a `<style>` is read as XML, and `<?xml-stylesheet?>` before the root is a link;
  - any name that XML allows makes an element, and nothing inside a doctype does. A doctype with an
    unclosed quote is refused;
  - a numeric reference is always the character with that number, even `&#10;` in an attribute. Each line
    break or tab that's written in an attribute is one space, and CR LF is one break, though a `style`
    attribute's declarations keep their lines in the file;
  - attributes whose names differ only in case are all kept, and an attribute test tries each. For the
    element's id, classes and style, the one in lower case counts, or else the first.

### Sheets
- A link is relative to the page's folder, and may lead out of it. One that can't be read is listed as
  skipped. A sheet on the command line that can't be read is an error.
- A sheet that's both linked and named on the command line counts once, where it's linked. If that
  link is skipped, it counts where it's named.
- A `<style>` or `<link>` is skipped if its `type` isn't CSS, if it's an alternate or disabled link, or
  if its `title` isn't the first one that a sheet has.
- `@charset` is ignored, and so are `<!--` and `-->` between rules.

### Selectors
- The supported selectors mean what CSS says. In particular:
  - only elements are siblings, and the root is an only child;
  - an empty value in an attribute test matches nothing, except with `=` and `|=`;
  - a position's argument is An+B, `odd` or `even`, and an A or a B that doesn't fit in 64 bits counts
    as the nearest that does;
  - `:empty` is for no child element and no text, not even a space. Comments don't count, and nor does
    what's inside a `<template>`;
  - `:link` and `:any-link` are for an `a` or `area` that has an `href`.
- Tag and attribute names match in any ASCII case, so `élève` misses `<Élève>`. A prefix is part of the
  name, so `rect` misses `<svg:rect>`. Ids, classes and attribute values match exactly, so `[type=text]`
  misses `TEXT` unless it has the flag `i`, which ignores only ASCII case.
- A `style` attribute is more specific than any selector. The most specific member of `:is()` or `:not()`
  counts whether it matches or not.
- An unsupported selector leaves the rest of its list alone, so `h1, a:hover` styles `h1`. A malformed
  one drops its whole rule. A selector is malformed if it breaks CSS's grammar, which includes these:
  - it has a pseudo-class or pseudo-element that isn't in src/pseudos.stet. That has those that a
    standard or a draft defines, even if browsers refuse them, as they do `:local-link` and `:first`. Of
    the prefixed names, it has just those that begin `::-webkit-`. Of an unsupported one, only its name,
    in any case, and its colons are judged, and nothing inside its parentheses;
  - a class, an id, an attribute test, `&` or a combinator comes anywhere after a pseudo-element, outside
    parentheses, whether that has one colon or two. `a::before:hover` and `a::before::marker` are just
    unsupported;
  - a supported pseudo-class has its parentheses missing or unwanted, as in `:not`, `:nth-child` and
    `:empty()`, or a position has any other argument than those above. `:nth-child(2 of S)` and its
    `-last-` form are just unsupported, unless `:not(S)` would be malformed;
  - a `:not()` is empty, or has a bad member, which is one that's malformed or has a pseudo-element.
- `:is()` and `:where()` ignore a bad member without listing it, and match nothing if no member is left.
  In those and `:not()`, any other unsupported member makes the whole selector unsupported. So does
  nesting them more than 32 deep, whatever is inside.

### Values
- An invalid declaration is listed as skipped, and the rest of its rule applies. Keywords and units may
  be in any case, and `url()` and `var()` count as functions. Each property that's judged takes `inherit`,
  `initial`, `unset`, `revert` or `revert-layer`, alone, and these:
  - `color`, `background-color`: a named or system color (even a deprecated one), `transparent`,
    `currentcolor`, or `#` with 3, 4, 6 or 8 hex digits.
  - `font-size`: a size keyword, or a length or percentage that isn't negative. Only zero needs no unit.
  - `font-weight`: `normal`, `bold`, `bolder`, `lighter`, or a number from 1 to 1000.
  - `font-style`: `normal`, `italic`, or `oblique` with an optional angle, which needs a unit. In any
    unit, it's from -90 to 90 degrees, and so it is in `font`.
  - `font`: a system font's keyword alone, or CSS's full form, with a size and then families. An
    unquoted family can't be `default`, or go on after a generic name, as `cursive serif` does.
- `inherit` takes the parent's value for any property, as does `color: currentcolor`. `initial` stops
  inheritance. `unset` and `revert` inherit only if the property is inherited.
- Custom properties are inherited, and so are the standard ones in src/properties.stet. No other is.
- Values are shown as written: `2em` and `var(--x)` aren't worked out.

### Shorthands
- A shorthand competes for each of its longhands, even those that it can only reset. The shorthands are
  `font`, `font-variant`, `font-synthesis`, `background`, `background-position`, `margin`, `padding`,
  `inset`, the borders, `outline`, `column-rule`, `list-style`, `text-decoration`, `overflow`, `gap`,
  `flex` and `flex-flow`.
- If a shorthand's value can't be split, each longhand is shown "as set by" the whole of it. Some valid
  values can't be, such as `font: math serif`, `font: +12px serif` and one with a system color.
- Just `font`, `background`, `border` and its four sides can *only reset* a longhand. A `normal` before
  `font`'s size is for no longhand. A keyword such as `inherit` resets nothing, and nor does a value that
  can't be split.

### The screens
- The tree shows up to 60 bytes of an element's own text, in whole characters, and then `…` if there's more.
- An element lists the properties that are declared on it or that it could inherit: color, the main
  font properties, the rest by name, finer ones such as `font-kerning`, and then custom ones. If an
  inherited value led there, that property is first.
- A property's heading ends with `(N left out)` if its “Left out” list has any rows, and a long value is
  cut short to make room. What's left out adds no property to an element. The list has these, in source
  order, each once, with its reason and line:
  - each refused selector of a rule that has a valid declaration of the property or a shorthand for it.
    Unless the rule is malformed, the element or an ancestor must have the tag and all the ids and
    classes that the selector's last step names outside parentheses. A step that names none, or has a
    namespace, could be any element. `a[xlink|href]` has one, but one inside parentheses doesn't count,
    so `a:not(svg|b)` warns only where there's an `a`;
  - each invalid declaration of one of those, if its rule or `style` attribute applies to the element
    or an ancestor, even if the property isn't inherited;
  - each skipped nested rule, `@media`, `@supports`, `@layer`, `@container` or `@scope` that declares
    one of those or `all`, at any depth, whatever its selectors and even with an invalid value. Nothing
    inside another block, such as `@font-face` or `@keyframes`, counts;
  - each sheet that's skipped only for its `media`, in one row, as an `@media` around it would be. If it
    can't be read or has an `@import` outside its blocks, that's for every property;
  - each `all`, `@import` and link that can't be read or isn't relative, for every property.
- While resets are hidden, a shorthand isn't listed under a property that it only resets, whether it's on
  the element or an ancestor, and nor is the row that says it's inherited. A property that this leaves
  with no declaration isn't listed, and the `Only reset` row follows the last that is. A beaten inherited
  value counts as a declaration. As for README.md's exceptions:
  - an unsupported selector keeps a property listed just if it could match the element itself, and its
    rule does more than reset that property. So with `body{font:12px serif} a:hover{font-weight:bold}`,
    an `a` lists font-weight and its warning;
  - the property whose inherited value led to the screen stays listed after `a` and on going back, but
    not when the same element is opened in any other way.
- `a` changes the choice even on an element that has no resets, and the choice holds for one that's gone
  back to. The selection stays on its row if that's still there, and otherwise goes to the top. The line
  of keys doesn't name `a`.
