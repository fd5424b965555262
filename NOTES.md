# Notes

## Open questions about the spec
- **Does rule 14 cover XHTML that isn't in UTF-8?** XML allows UTF-16, and whatever encoding a page
  declares. We take it not to: such a page is still refused, and a declared encoding is ignored.
- **Does rule 14 make names in XHTML case-sensitive?** We take it not to, so they still match in any ASCII
  case, and `<TEMPLATE>` and `<Style>` count as `<template>` and `<style>`.

## Rules that must always hold
1. Importance, then specificity, then source order decide which declaration wins.
2. Specificity is compared part by part: no number of classes beats an id, and no number of tags
   beats a class.
3. A declaration on the element always beats an inherited value, even an important one.
4. An inherited value leads to the ancestor that is responsible for it, and opening it always shows the
   declaration that's responsible.
5. A rule competes on exactly the elements that it opens into, which are those that typing its
   selector finds.
6. An unsupported selector is listed. One with an unsupported part never matches, even through
   `:not()`, and never loses its warning on an element that it could match.
7. An invalid declaration competes nowhere, so deleting it changes no winner on any element.
8. A value that's valid by the rules below is never dropped.
9. What's left out never competes, and a heading's count agrees with its property's list.
10. For any supported list S, `:is(S)` and `:where(S)` match just the elements that S does, and
    `:not(S)` matches just the others.
11. A property that an element lists shows its winning declaration above those it beat.
12. Hiding resets changes only an element's screen, and only if a reset is on it. With resets shown,
    nothing is hidden.
13. Hiding resets never takes away a warning without saying so, and the first number in the
    `Only reset` row is the number of properties that `a` adds.
14. A well-formed XHTML page has the elements and attribute values that XML gives it, apart from what's
    inside a `<template>` or declared by its doctype.

## Other rules
- A well-formed page has one root, and closes each element in order, apart from void ones such as
  `<br>`. `<div/>` is an empty element. Any other page is refused with its line, and exit code 1.
- As in a browser, a page is XHTML if its name ends in `.xht`, `.xhtml`, `.xml` or `.svg`. It then has
  no void elements, its `<style>`s are read as XML, and `<?xml-stylesheet?>` before the root is a link.
  In HTML, a `<style>` may still be wrapped in one CDATA section.
- In XHTML, any name that XML allows makes an element, and nothing inside a doctype does. In HTML, a
  tag's name begins with an ASCII letter, so `<élève>` is text.
- In XHTML, each line break or tab that's written in an attribute's value is one space, and CR LF is one
  break. One written as a reference, such as `&#10;`, stays what it is. A `style` attribute's declarations
  keep their lines in the file. A numeric reference is always the character with that number.
- In XHTML, attributes whose names differ only in case are all kept, and an attribute test tries each. For
  the element's id, classes and style, the one in lower case counts, or else the first.
- The page is read as written: no `<body>` or `<tbody>` is added, so `table > tr` can match, and HTML
  that omits `</p>` is refused. What's inside a `<template>` is left out. A doctype's own entities
  aren't expanded, and a file that isn't UTF-8 isn't read.
- There are no default styles. An `h1` isn't bold unless a sheet says so.
- The small set of selectors is these, as CSS defines them, joined by a space, `>`, `+` or `~`, in
  lists with commas. Only elements are siblings.
  - `*`, `tag`, `.class`, `#id` and `:root`.
  - `[name]`, and `[name=value]` with `=`, `~=`, `|=`, `^=`, `$=` or `*=`, and perhaps the flag `i` or `s`.
    An empty value matches nothing, except with `=` and `|=`.
  - `:first-child`, `:last-child`, `:only-child`, `:nth-child()`, `:nth-last-child()` and the five
    `-of-type` forms. The root is an only child. The argument is An+B, `odd` or `even`, and an A or a
    B that doesn't fit in 64 bits counts as the nearest that does. `:nth-child(2 of p)` and its `-last-`
    form are unsupported, and any other argument is malformed.
  - `:empty`, for no child element and no text, not even a space. Comments don't count, and nor does
    what's inside a `<template>`.
  - `:link` and `:any-link`, for an `a` or `area` that has an `href`.
  - `:not()`, `:is()` and `:where()`, of lists of whole selectors. They nest 32 deep. A deeper one is
    unsupported, whatever is inside it.
- `:is()` and `:not()` are as specific as their most specific member, whether it matches or not, and
  `:where()` adds nothing. Any other pseudo-class or attribute test counts as a class.
- Inside those three, a member that's malformed or has a pseudo-element is bad. `:is()` and `:where()`
  ignore it without listing it, and match nothing if no member is left. A bad member or an empty list
  makes `:not()` malformed. Otherwise an unsupported member makes its whole selector unsupported.
- An unsupported selector leaves the rest of its list alone, so `h1, a:hover` styles `h1`. A malformed
  one drops its whole rule. That's one that breaks CSS's grammar, or has a pseudo-class or
  pseudo-element that isn't in src/pseudos.stet. Of an unsupported one, only its name, in any case,
  and its colons are judged, and nothing inside its parentheses.
- Only pseudo-classes and pseudo-elements may follow a pseudo-element, whether it has one colon or two.
  A class, an id, an attribute test, `&` or a combinator anywhere after it, outside parentheses, makes
  the selector malformed. `a::before:hover` and `a::before::marker` are just unsupported.
- A supported pseudo-class is malformed if its parentheses are missing or unwanted, so `:not`,
  `:nth-child` and `:empty()` drop their rules.
- The list in `:nth-child(2 of S)` is judged as that of `:not()` is. So `2 of p:hover` is unsupported,
  and `2 of :bogus` is malformed.
- A pseudo-class or pseudo-element is known if a standard or a draft defines it, even if browsers
  refuse it. So `h1, a:local-link` and `h1, a:first` style `h1`. Of the prefixed names, just those that
  begin `::-webkit-` are known.
- Tag and attribute names match in any ASCII case, even in XHTML, so `élève` misses `<Élève>`. A prefix is
  part of the name, so `rect` misses `<svg:rect>`. Ids, classes and attribute values match exactly, so
  `[type=text]` misses `TEXT` unless it has the flag `i`, which ignores only ASCII case.
- A `style` attribute is more specific than any selector, and still loses to `!important`.
- A link is relative to the page's folder, whatever `<base>` says, and may lead out of it. One that
  can't be read is listed as skipped. A sheet on the command line that can't be read is an error.
- A sheet that's both linked and named on the command line counts once, where it's linked. If that
  link is skipped, it counts where it's named.
- A `<style>` or `<link>` is skipped if its `media` lists neither plain `all` nor plain `screen`, if
  its `type` isn't CSS, if it's an alternate or disabled link, or if its `title` isn't the first one
  that a sheet has.
- Nested rules, malformed declarations and the `all` shorthand are listed as skipped. `@charset` is
  ignored, and so are `<!--` and `-->` between rules.
- An invalid declaration is listed as skipped, and the rest of its rule applies. Only these properties
  are judged, with keywords and units in any case, and only if the value has no function in it, such
  as `rgb()`, `var()` or `url()`. Each also takes `inherit`, `initial`, `unset`, `revert` or
  `revert-layer`, alone.
  - `color`, `background-color`: a named or system color (even a deprecated one), `transparent`,
    `currentcolor`, or `#` with 3, 4, 6 or 8 hex digits.
  - `font-size`: a size keyword, or a length or percentage that isn't negative. Only zero needs no unit.
  - `font-weight`: `normal`, `bold`, `bolder`, `lighter`, or a number from 1 to 1000.
  - `font-style`: `normal`, `italic`, or `oblique` with an optional angle, which needs a unit. In any
    unit, it's from -90 to 90 degrees, and so it is in `font`.
  - `font`: a system font's keyword alone, or CSS's full form, with a size and then families. An
    unquoted family can't be `default`, or go on after a generic name, as `cursive serif` does.
- A property's “Left out” list has these, in source order, each once, with its reason and line:
  - each refused selector of a rule that has a valid declaration of the property or a shorthand for it.
    Unless the rule is malformed, the element or an ancestor must have the tag and all the ids and
    classes that the selector's last step names outside parentheses. A step that names none, or has a
    namespace, could be any element. `a[xlink|href]` has one, but one inside parentheses doesn't count,
    so `a:not(svg|b)` warns only where there's an `a`;
  - each invalid declaration of one of those, if its rule or `style` attribute applies to the element
    or an ancestor, even if the property isn't inherited;
  - each skipped nested rule, `@media`, `@supports`, `@layer`, `@container` or `@scope` that declares
    one of those or `all`, at any depth, whatever its selectors and even with an invalid value. Nothing
    inside another block, such as `@font-face` or `@keyframes`, counts;
  - each sheet that's skipped only for its `media`, in one row, as an `@media` around it would be. If it
    can't be read or has an `@import` outside its blocks, that's for every property;
  - each `all`, `@import` and link that can't be read or isn't relative, for every property.
- A malformed declaration, such as `color: red !ie`, is only on the `u` screen.
- A property's heading ends with `(N left out)` if that list has any rows, and a long value is cut short
  to make room. What's left out adds no property to an element.
- `inherit` takes the parent's value for any property, as does `color: currentcolor`. `initial` stops
  inheritance. `unset`, `revert` and `revert-layer` inherit only if the property is inherited. In a
  `style` attribute too, `revert-layer` is `unset`, and doesn't go back to the sheets' winner.
- Custom properties are inherited, and so are the standard ones in src/properties.stet. No other is.
- Values are shown as written: `2em` and `var(--x)` aren't worked out.
- A shorthand competes for each of its longhands, even those that it can only reset. That covers
  `font`, `font-variant`, `font-synthesis`, `background`, `background-position`, `margin`, `padding`,
  `inset`, the borders, `outline`, `column-rule`, `list-style`, `text-decoration`, `overflow`, `gap`,
  `flex` and `flex-flow`. Any other, an alias such as `word-wrap`, and a logical property such as
  `margin-inline` compete only under their own names.
- If a shorthand's value can't be split, the longhand is shown "as set by" the whole of it.
- An element lists the properties that are declared on it or that it could inherit: color, the main
  font properties, the rest by name, finer ones such as `font-kerning`, and then custom ones. If an
  inherited value led there, that property is first.
- `font`, `background`, `border` and its four sides *only reset* a longhand that their value has no word
  for. A `normal` before `font`'s size is for no longhand. A keyword such as `inherit` resets nothing,
  and nor does a value that can't be split, or any other shorthand.
- An element's screen begins with resets hidden. A shorthand isn't listed under a property that it only
  resets, whether it's on the element or an ancestor, and nor is the row that says it's inherited. A
  property that this leaves with no declaration isn't listed, and one row after the last that is says
  how many aren't. A beaten inherited value counts as a declaration. These are the exceptions:
  - a property stays listed if an unsupported selector could match the element itself, and its rule
    does more than reset that property. So with `body{font:12px serif} a:hover{font-weight:bold}`, an
    `a` lists font-weight and its warning. No other warning keeps a property listed;
  - the property whose inherited value led to the screen stays listed, and isn't counted. That holds
    after `a` and on going back, but not when the same element is opened in any other way;
  - a property that's listed keeps its winner, and the row that says it's inherited from there, even
    if that's a reset, as in `p{font-weight:bold; font:12px serif}`.
- If any of the properties that the `Only reset` row counts has something left out, the row says how many
  do, as in `Only reset: 17 more, 1 with something left out (press a)`. That's the number of them that have
  a mark once `a` is pressed.
- On an element's screen, `a` shows the resets or hides them again, even if that screen has none. The
  choice holds for every element, even one that's gone back to. The selection stays on its row if that's
  still there, and otherwise goes to the top. The line of keys doesn't name `a`.
