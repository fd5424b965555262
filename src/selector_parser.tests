// Gives each selector's specificity, or else why it's refused.
fn verdicts(text: Str) -> List<Text> {
  parse(text).map(selector => match selector.form {
    :supported(_) => selector.specificity.text()
    :refused(problem) => problem.text()
  })
}

test "a selector is read into steps" {
  expect parse(`:ROOT>DIV.A  *#b[Lang = "en"][x]`)[0].form == :supported([
    Step { combinator: :descendant, conditions: [:root] },
    Step { combinator: :child, conditions: [:tag("div"), :class("A")] },
    Step {
      combinator: :descendant,
      conditions: [
        :id("b"),
        :attribute_is("lang", Comparison { value: "en" }),
        :has_attribute("x"),
      ],
    },
  ])
}

test "specificity counts ids, classes and tags apart" {
  expect verdicts("*, li, ul > li, ul ol li.red, #x34y, .a.a, [id=a], :root")
    == ["(0,0,0)", "(0,0,1)", "(0,0,2)", "(0,1,3)", "(1,0,0)", "(0,2,0)", "(0,1,0)", "(0,1,0)"]
}

test "a comment doesn't count as a space" {
  expect parse(".a/**/.b")[0].form == parse(".a.b")[0].form
}

test "an unsupported selector says what we lack, and leaves the rest of its list alone" {
  expect verdicts("a:hover, p::before, :has(a, b), h1")
    == [":hover isn't supported", "::before isn't supported", ":has isn't supported", "(0,0,1)"]
  expect verdicts("a || b, a + b") == ["the || combinator isn't supported", "(0,0,2)"]
  expect verdicts("svg|a, [a^=b i]") == ["a namespace isn't supported", "(0,1,0)"]
}

test "a malformed selector spoils its list" {
  bad = each(
    "",
    "a >",
    "> a",
    "a > > b",
    ".",
    ". a",
    ".1",
    "#1",
    "a*",
    "[a",
    "[a=1]",
    "a:",
    "a/**/b",
  )
  expect verdicts("h1, {bad}").map(verdict => verdict.starts_with("malformed")) == [true, true]
}

test "a malformed selector spoils its list even if it has a part that we lack" {
  bad = each("a:hover..b", "a:hover >", "a +", "+ a", "a:not(b) %", "[a!=b]", "[a^=]", "[a=b x]")
  expect verdicts("h1, {bad}").map(verdict => verdict.starts_with("malformed")) == [true, true]
}

test "a position counts as a class, and takes just the argument that CSS gives it" {
  expect verdicts("a:FIRST-child:only-of-type, :nth-last-child( -n + 2 ):empty:link")
    == ["(0,2,1)", "(0,3,0)"]
  expect verdicts(":nth-child(2 of p)") == [":nth-child(… of …) isn't supported"]
  expect spoils_its_list(
    each(
      ":first-child(1)",
      ":empty()",
      ":nth-child",
      ":nth-child()",
      ":nth-child (1)",
      ":nth-child/**/(1)",
      ":nth-child(1",
      ":nth-child(2 n)",
      ":nth-child(of p)",
      ":nth-child(2 of )",
      ":nth-child(2 of :bogus)",
      ":nth-child(2 n of p)",
      ":nth-of-type(2 of p)",
      ":nth-last-of-type(2 of p)",
    )
  )
}

test "what only looks like :root is malformed" {
  expect verdicts(":rooted, ::root")
    == ["malformed: CSS has no :rooted", "malformed: CSS has no ::root"]
}

test "any text is read without a panic" (text: Text) { expect parse(text).size > 0 }

test "no form of CSS that we lack is supported, wherever it stands" {
  form = each(
    ":hover",
    ":first",
    ":nth-col(1)",
    ":visited",
    ":local-link",
    ":scope",
    ":host",
    ":not(a:hover)",
    ":not(:root, :not(&))",
    ":is(a, b || c)",
    ":where(a, :bogus, :is(n|a))",
    ":has(> a)",
    ":nth-child(1 of a)",
    ":nth-last-child(odd OF.a, b)",
    ":lang(en)",
    ":root:hover",
    ":HOVER",
    `:\68over`,
    "&",
    "[n|a]",
    "[*|a]",
    "[|a]",
    "[n|a=b]",
    "[n|a|=b i]",
    " |b",
    " *|b",
    " n|*",
    ":hover + b",
    "||b",
    " || b",
  )
  (before, after) = each(("a", ""), ("*", ".c"), ("#c > a", " d"), (":root [c]", " > d"))

  [refused, other] = parse("{before}{form}{after}, h1") else panic("there are two selectors")
  expect refused.form is :refused(:unsupported(_)) and other.form is :supported(_)
}

table Sequel      | text: Str      | is_pseudo: Bool {
  nothing         | ""             | true
  lacked_class    | ":hover"       | true
  supported_class | ":first-child" | true
  logic           | ":not(.c > d)" | true
  other_argument  | ":has(#c [d])" | true
  element         | "::marker"     | true
  old_element     | ":after"       | true
  class           | ".c"           | false
  id              | "#c"           | false
  attribute       | "[c]"          | false
  nesting         | "&"            | false
  descendant      | " d"           | false
  bare_descendant | " :hover"      | false
  child           | " > d"         | false
  next            | "+:root"       | false
  later           | "~*"           | false
  column          | "||d"          | false
}

test "a pseudo-element is unsupported if only pseudos follow it, and otherwise spoils its list" {
  start = each("", "a", "*", "#c > a", ":root [c]")
  element = each(":before", "::before", ":FIRST-line", "::part(a b)", "::-webkit-x")
  for first in Sequel.all {
    for second in Sequel.all {
      [refused, other] = parse("{start}{element}{first.text}{second.text} , h1")
        else panic("there are two selectors")
      if first.is_pseudo and second.is_pseudo {
        expect refused.form is :refused(:unsupported(_)) and other.form is :supported(_)
      } else {
        expect refused.form is :refused(:malformed(_)) and other.form is :refused(_)
      }
    }
  }
}

test "a namespace is a name or a star, at the start of a step" {
  expect verdicts(each("a|b", "*|b.c", "#c > a|b d")) == ["a namespace isn't supported"]
  expect verdicts(":root [c]|b > d") == ["malformed: didn't expect |"]
}

test "what only looks like a combinator isn't one" {
  combinator = each(">>", ">>>", "/deep/", "<", "-", "-->", "<!--", "!", "/", "\\\n")
  expect parse("a {combinator} b").map(selector => selector.form is :refused(_)) == [true]
}

table Joint    | text: Str     | combinator: Combinator {
  space        | " "           | :descendant
  long_space   | "\t/* > */\n" | :descendant
  child        | ">"           | :child
  spaced_child | " > "         | :child
  next         | "+"           | :next_sibling
  spaced_next  | " + "         | :next_sibling
  later        | "~"           | :later_sibling
  spaced_later | " ~ "         | :later_sibling
}

type Start = tag | star | none_written
type Part = id | class | attribute | bare_value | quoted_value | flagged_value | root

fn spelling(part: Part) -> (Text, Condition) {
  match part {
    :id => ("#A", :id("A"))
    :class => (`.B\:c`, :class("B:c"))
    :attribute => ("[ D ]", :has_attribute("d"))
    :bare_value => ("[E=F]", :attribute_is("e", Comparison { value: "F" }))
    :quoted_value => ("[g = '], > h']", :attribute_is("g", Comparison { value: "], > h" }))
    :flagged_value => (
      "[ i |= I I ]",
      :attribute_is("i", Comparison { operator: :has_language, value: "I", ignores_case: true }),
    )
    :root => (":Root", :root)
  }
}

test "any selector of the small set is read as it was meant" (
  drawn: List<(Joint, Start, List<Part>)>,
) {
  var text = "html"
  var steps: List<Step> = [Step { combinator: :descendant, conditions: [:tag("html")] }]
  for (joint, start, parts) in drawn {
    var conditions = List<Condition>()
    text.add(joint.text)
    if start is :tag {
      text.add("Div")
      conditions.push(:tag("div"))
    } else if start is :star or parts.is_empty() {
      text.add("*")
    }

    for part in parts {
      (written, condition) = spelling(part)
      text.add(written)
      conditions.push(condition)
    }

    steps.push(Step { combinator: joint.combinator, conditions })
  }

  expect parse(text).map(selector => selector.form) == [:supported(steps)]
}

// CSS's grammar allows `lacked` just where it allows `supported`. The rest are the same in both.
table Piece | lacked: Str    | supported: Str {
  hover     | ":hover"       | ":root"
  function  | ":has(a, [b])" | "[a]"
  logic     | ":not(a, &)"   | ":not(a, b)"
  nesting   | "&"            | "[a]"
  next      | "+"            | ">"
  later     | "~ "           | "> "
  column    | " || "         | " > "
  namespace | " n|b.c"       | " b.c"
  prefixed  | "[*|a"         | "[a"
  operator  | "^="           | "="
  flag      | "'b' i]"       | "'b']"
  name      | "a"            | "a"
  star      | " * "          | " * "
  dot       | "."            | "."
  child     | ">"            | ">"
  space     | " "            | " "
  bracket   | "[a"           | "[a"
  equals    | "="            | "="
  closer    | "]"            | "]"
  percent   | "%"            | "%"
}

fn spoils_its_list(selector: Str) -> Bool { parse("h1, {selector}")[0].form is :refused(_) }

test "what we lack has no bearing on whether a selector spoils its list" (pieces: List<Piece>) {
  // A long run is nearly always malformed, so each part of it is tried as well.
  drawn = pieces.first_items(12)
  for end in 0..=drawn.size {
    for start in 0..end {
      run = drawn[start..end]
      expect spoils_its_list(run.map(piece => piece.lacked).join(""))
        == spoils_its_list(run.map(piece => piece.supported).join(""))
    }
  }
}

test "an attribute takes only the operators and flags that CSS has" {
  char = Char(u8(each(33..127)))
  expect spoils_its_list("[a {char}='b']") != "~|^$*".contains("{char}")
  expect spoils_its_list("[a='b'{char}]") != "iIsS".contains("{char}")
}

// From memory of the standards, by where they're defined.
const standard_pseudos = `
  :link :visited :hover :active :focus :first-child :lang :first :left :right
  :before :after :first-line :first-letter ::before ::after ::first-line ::first-letter

  :root :target :enabled :disabled :checked :indeterminate :empty :not :last-child :only-child
  :nth-child :nth-last-child :nth-of-type :nth-last-of-type :first-of-type :last-of-type :only-of-type

  :is :where :has :dir :any-link :local-link :target-within :scope :focus-visible :focus-within
  :current :past :future :playing :paused :seeking :buffering :stalled :muted :volume-locked :open
  :modal :fullscreen :picture-in-picture :popover-open :read-only :read-write :placeholder-shown
  :autofill :default :blank :valid :invalid :in-range :out-of-range :required :optional :user-valid
  :user-invalid :defined :state :heading :nth-col :nth-last-col

  ::selection ::target-text ::search-text ::spelling-error ::grammar-error ::highlight ::marker
  ::placeholder ::file-selector-button ::details-content ::backdrop ::cue ::cue-region

  :host :host-context :has-slotted ::slotted ::part

  :active-view-transition :active-view-transition-type ::view-transition ::view-transition-group
  ::view-transition-image-pair ::view-transition-old ::view-transition-new

  :target-current ::scroll-marker ::scroll-marker-group ::scroll-button ::column
  ::picker ::picker-icon ::checkmark
  `

// What a supported pseudo-class can't do without.
fn argument_for(name: Str) -> Str {
  if name is "is" | "not" | "where" { return "(a)" }
  if name.starts_with("nth-") and not name.ends_with("-col") { "(1)" } else { "" }
}

test "a pseudo spoils its list unless a standard has that name with those colons" {
  names = standard_pseudos.words().map(word => word.trim_chars(":"))
  colons = each(":", "::")
  for name in names {
    for variant in ["{name}", "{name}x", "x{name}", "-moz-{name}", "-webkit-{name}", "--{name}"] {
      pseudo = "{colons}{variant}"
      is_known = standard_pseudos.words().has(pseudo) or pseudo.starts_with("::-webkit-")
      written = pseudo + argument_for(name)
      expect spoils_its_list(written) != is_known
      expect spoils_its_list("a:hover + b{written.upper_ascii()}:hover") != is_known

      is_class = is_known and not standard_pseudos.words().has("::{variant}") and colons == ":"
      expect spoils_its_list("a:hover + b{written.upper_ascii()}.c d") != is_class
    }
  }
}

test "a pseudo that we lack is judged by its name, and by nothing inside parentheses" {
  inside = each("", ":bogus", "::hover, 1 !", ":not(:bogus)")
  expect not spoils_its_list("a{each(":has", ":hover", "::part", `:\68 as`)}({inside})")
  expect spoils_its_list("a{each(":bogus", "::not", `:is\ `, `:\:part`)}({inside})")
}

test ":is() and :not() are as specific as their most specific member, and :where() adds nothing" {
  expect verdicts("li:IS(.a.b, #c, d), :not(a b, .c), a:where(#b), :is(a):not(b > :is(.c, d))")
    == ["(1,0,1)", "(0,1,0)", "(0,0,1)", "(0,1,2)"]
  expect verdicts(":is(:where(#a), b), :where(:not(#a)), :is(), :where( )")
    == ["(0,0,1)", "(0,0,0)", "(0,0,0)", "(0,0,0)"]
}

test ":is() and :where() ignore a bad member, which makes :not() malformed" {
  bad = each(
    "",
    "#a:bogus",
    "#a >",
    "> #a",
    "#a::before",
    "#a:AFTER b",
    "#a:hover::-webkit-x",
    "#a:hover..b",
    "#a:not()",
    ":not(:not(#a::before))",
    "#a:nth-child(x)",
  )
  name = each("is", "where")
  expect parse(":{name}(b, {bad}, c)")[0].form == parse(":{name}(b, c)")[0].form
  expect parse(":not(:{name}({bad}))")[0].form == parse(":not(:{name}())")[0].form
  expect verdicts(":{name}(:hover, {bad})") == [":hover isn't supported"]
  expect spoils_its_list(":not({bad})") and spoils_its_list(":not(:hover, b, {bad})")
}

test "logic needs its parentheses" {
  expect spoils_its_list(each(":is", ":not", ":where") + each("", " (a)", "/**/(a)", "(a", "(a))"))
}

test "logic nests 32 deep, and no deeper" {
  opener = each(":is(", ":not(b, ", "a > :where(")
  expect parse(opener.repeat(32) + "a" + ")".repeat(32))[0].form is :supported(_)
  depth = each(33, 1000)
  expect verdicts(opener.repeat(depth) + "a" + ")".repeat(depth))
    == ["nesting more than 32 deep isn't supported"]
}
