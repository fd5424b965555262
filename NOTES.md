# Notes

## Open questions about the spec
- **Which selectors are in the "small set"?** We chose `*`, `tag`, `.class`, `#id`, `[name]`,
  `[name=value]` and `:root`, joined by a space or `>`, in lists with commas.
- **Does an unsupported selector spoil the rest of its list?** We say no: `h1, a:hover` still styles
  `h1`, as in a browser. A selector that we can tell is malformed drops its whole rule, as CSS says.
- **Should a value that a browser would reject, such as `color: bluish`, compete?** The spec names
  only importance, specificity and order, so it competes, and can win.
- **Do a browser's default styles count?** The spec reads only the page and its sheets, so they
  don't. An `h1` isn't bold unless a sheet says so.

## Rules that must always hold
1. Importance, then specificity, then source order decide which declaration wins.
2. Specificity is compared part by part: no number of classes beats an id, and no number of tags
   beats a class.
3. A declaration on the element always beats an inherited value, even an important one.
4. An inherited value leads to the ancestor that is responsible for it.
5. A rule competes on exactly the elements that it matches, and opens into those same elements.
6. An unsupported selector is listed, and never matches anything.
