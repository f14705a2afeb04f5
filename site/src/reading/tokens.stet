// Cuts a proof into words, symbols and signs.
import ../rules/scopes { Mention }
import ../rules/span { Span }
import ./accents { Plain }
import ./headings
import ./latex
import ./notation { first_char, leading_digits, leading_letters, word_set }
import ./numbering
import ./prose

// A standard token needs no introduction, like sin, ∑ or ℝ. A tag is something in brackets that can
// be cited, like the (H1) of an assumption or the (ii) of "Case (ii)". A heading's number is the 2a
// of "Case 2a", which is only put together once its sentence is known.
pub type Kind =
  | word
  | name
  | number
  | standard
  | relation
  | operator
  | opener
  | closer
  | punctuation
  | tag
  | heading_number
  | stop

// A word's text is in lower case. A name also has its stem, where that ends, and what's under its
// accent.
pub data Token {
  kind: Kind,
  text: Text,
  at: Span,
  stem: Text = "",
  stem_end: Int = 0,
  plain: Plain? = none,
}

pub fn name_token(name: notation.Name, start: Int) -> Token {
  Token {
    kind: :name,
    text: name.full,
    at: Span { start, end: start + name.size },
    stem: name.stem,
    stem_end: start + name.stem_size,
    plain: name.plain.map(it => it.moved(start)),
  }
}

pub fn Token.mention(self) -> Mention {
  Mention {
    name: @text,
    at: @at,
    stem: @stem,
    stem_at: Span { ..@at, end: @stem_end },
    plain: @plain,
  }
}

const functions = word_set("""
  sin cos tan exp log ln max min sup inf lim limsup liminf gcd lcm mod det dim deg ker sqrt abs
  """)

const math_environments = word_set("equation align gather multline eqnarray")

// A line that begins with one of these starts a sentence, even if the line above has no period.
const sentence_openers = word_set("""
  Let Fix Choose Pick Take Set Put Define Suppose Assume Case Subcase Base Inductive Induction Then
  So Hence Thus Therefore Since By For There This The We Now If Proof Theorem Lemma Claim QED
  """)

// The argument of \text, \paragraph or an accent: where it closes, and what `is_math` was outside.
type Group { end: Int, was_math: Bool, is_title: Bool = false }

type Scanner {
  source: Str,
  // The source with its layout blanked out.
  text: Str,
  starts_with_heading: fn(Str) -> Bool,
  at: Int = 0,
  is_math: Bool = false,
  groups: List<Group> = [],
  tokens: List<Token> = [],
}

// A list's marker is passed over if a heading follows it, which only the caller can tell.
pub fn tokenize(source: Str, take starts_with_heading: fn(Str) -> Bool) -> List<Token> {
  text = latex.without_layout(source)
  var scanner = Scanner { source, text, starts_with_heading }
  while first_char(text[scanner.at..]) is some(char) { scanner.scan(char, text[scanner.at..]) }
  take scanner.tokens
}

// Titles and comments aren't part of the argument.
pub fn is_aside(line: Str) -> Bool {
  line.trim_start_chars(notation.spaces).starts_with("%")
    or (line.starts_with("#") and not line.starts_with("##"))
}

fn Scanner.add(edit self, kind: Kind, text: Str, size: Int) {
  @tokens.push(Token { kind, text, at: Span { start: @at, end: @at + size } })
  @at += size
}

const bullets = ascii_set_where(c => "#*- {latex.filler}".has(c))

fn after_bullets(line: Str) -> Str {
  line.trim_start_chars(bullets).trim_prefix("•").trim_start_chars(bullets)
}

// The size of the aside, the bullet, Markdown's stars or the heading's marker that `rest` starts
// with.
fn Scanner.decoration_size(self, rest: Str) -> Int {
  starts_line = @at == 0 or @text[@at - 1] == '\n'
  is_remark = rest.starts_with("%") and @tokens.last()?.kind == some(:stop)
  if is_remark or (starts_line and is_aside(rest)) { return rest.cut('\n').0.size }
  if @is_math { return 0 }
  starts_sentence = (@tokens.last()?.kind else :stop) == :stop
  follows_colon = @tokens.last() is some(last) and last.text is ":" | ";"
  if (starts_sentence or follows_colon)
      and @marker_before_heading(rest) is some(size)
      and (starts_sentence or leading_letters(after_marker(rest[size..])) is "Case" | "Subcase") {
    return size
  }

  if starts_line or rest.starts_with("**") { rest.size - after_bullets(rest).size } else { 0 }
}

// The size of the (a), 1) or • that `text` starts with, if a heading follows. Elsewhere, (a) may
// tag an assumption.
fn Scanner.marker_before_heading(self, text: Str) -> Int? {
  size = try numbering.marker_size(text)
  if @starts_with_heading(after_marker(text[size..])) { size } else { none }
}

// The marker may have been in bold.
fn after_marker(text: Str) -> Str { after_bullets(text.trim_prefix("}")) }

fn Scanner.scan(edit self, char: Char, rest: Str) {
  skipped = @decoration_size(rest)
  if skipped > 0 {
    @at += skipped
    return
  }

  match char {
    '\n' => @scan_line_break(rest[1..])
    _ if rest.starts_with(latex.filler) => @at += 1
    _ if not @is_math and foreign_word(rest) is some(word) => @add(:word, word, word.size)
    '{' if not @is_math and latex.starts_with_font(rest[1..]) =>
      @open_group(rest, 0, is_title: false)
    '}' | ']' if @groups.last()?.end == @at => @close_group()
    ' ' | '\t' | '\r' | '~' | '&' | '\u{a0}' | '"' | '“' | '”' | '`' => @at += char.utf8_size()
    '\'' | '’' if @is_math => @at += char.utf8_size()
    '\'' | '’' => @at += char.utf8_size() + leading_letters(rest[char.utf8_size()..]).size
    '$' => @switch_math(not @is_math, if rest.starts_with("$$") { 2 } else { 1 })
    'a'..='z' | 'A'..='Z' | 'À'..='Ö' | 'Ø'..='ö' | 'ø'..='ž' => @scan_letters(rest)
    '0'..='9' => @add(:number, leading_digits(rest), leading_digits(rest).size)
    '.' | '?' => @scan_period(rest)
    '!' if @is_after_words() and not rest.starts_with("!=") => @add(:stop, ".", 1)
    '\\' => if not @scan_name(rest) { @scan_command(rest) }
    else => if not @scan_name(rest) and not @scan_tag(rest) { @scan_sign(char, rest) }
  }
}

fn Scanner.switch_math(edit self, is_math: Bool, size: Int) {
  @is_math = is_math
  @at += size
}

// A blank line also ends a formula, so that one missing dollar sign doesn't spoil all the rest.
fn Scanner.scan_line_break(edit self, below: Str) {
  line = below.cut('\n').0.trim()
  is_blank = @source[@at + 1..].cut('\n').0.is_blank()
  if is_blank or @starts_sentence(after_bullets(line)) {
    @add(:stop, "", 0)
    @is_math = false
  }

  @at += 1
}

fn Scanner.starts_sentence(self, line: Str) -> Bool {
  var words = if @is_math { line } else { latex.after_fonts(line) }
  if @marker_before_heading(words) is some(size) {
    words = latex.after_fonts(after_marker(words[size..]))
  }

  word = leading_letters(words)
  is_cited = numbering.numbered_words.has(word.lower_ascii())
    and @tokens.last() is some(last)
    and last.kind == :word
    and numbering.reference_leads.has(last.text)
    and not (last.text is "and" | "or" and word is "Case" | "Subcase")
  sentence_openers.has(word) and not is_cited
}

// This tells the ! of "absurd!" or "Case 1!" from a factorial.
fn Scanner.is_after_words(self) -> Bool {
  match @tokens[..] {
    [.., word, last] if last.kind == :number => numbering.numbered_words.has(word.text)
    else => @tokens.last()?.kind == some(:word)
  }
}

fn Scanner.scan_period(edit self, rest: Str) {
  if rest.starts_with("...") { return @add(:standard, "…", 3) }

  after = rest[1..].trim_start()
  closes_math = ["$", `\]`, `\)`, `\end`].any(closer => after.starts_with(closer))
  is_decimal = not leading_digits(rest[1..]).is_empty()
  if is_decimal or (@is_math and not closes_math) { @at += 1 } else { @add(:stop, ".", 1) }
}

// A formula is read as LaTeX reads it. So "mu" is a product, and \frac n2 and x_n' have a plain n.
// But \sqrt x_1 is meant to be about x₁.
fn Scanner.read_name(self, rest: Str) -> notation.Name? {
  name = try notation.read_name(rest)
  if not @is_math { return name }
  if leading_letters(rest).size == 2 { return notation.read_name(rest[..1]) }

  is_cut = name.plain is none
    and rest.get(name.stem_size) is some('0'..='9' | '_' | '\'')
    and latex.awaits_argument(@text[..@at])
    and not latex.one_argument.has(latex.last_command(@text[..@at].trim_end()))
  if is_cut { notation.read_name(rest[..name.stem_size]) } else { name }
}

fn Scanner.scan_name(edit self, rest: Str) -> Bool {
  name = @read_name(rest) else return false
  @tokens.push(name_token(name, @at))
  if name.late_brace() is some(brace) {
    @groups.push(Group { end: @at + brace, was_math: @is_math })
  }

  @at += name.size
  true
}

fn Scanner.scan_letters(edit self, rest: Str) {
  letters = leading_word(rest)
  if abbreviation(rest) is some(dotted) {
    @add(:word, dotted.replace(".", "").lower_ascii(), dotted.size)
  } else if ["can't", "can’t"].first_where(it => rest.starts_with(it)) is some(short) {
    @add(:word, "cannot", short.size)
  } else if functions.has(letters) {
    @add(:standard, letters, letters.size)
  } else if letters != leading_letters(letters) {
    @add(:word, letters, letters.size)
  } else if notation.letter_commands.has(letters)
      or functions.has(letters[1..])
      or (not @is_math and letters[1..] == "th") {
    // This is "epsilon", or the n of "nlog" or "nth".
    _ = @scan_name(rest)
  } else if @is_math or prose.are_symbols(letters, @before(), rest[letters.size..]) {
    start = @at
    while @at < start + letters.size { _ = @scan_name(rest[@at - start..]) }
  } else {
    @add(:word, letters.lower_ascii(), letters.size)
  }
}

// A word may have accents, as Hölder does.
fn leading_word(text: Str) -> Str {
  var size = 0
  for char in text.chars {
    if char is not 'a'..='z' | 'A'..='Z' | 'À'..='Ö' | 'Ø'..='ö' | 'ø'..='ž' { break }
    size += char.utf8_size()
  }

  text[..size]
}

// A word that has more than letters in it, such as H\"older, Erd\H{o}s or d'Alembert.
fn foreign_word(text: Str) -> Str? {
  plain = leading_word(text)
  var rest = text[plain.size..]
  while (latex.after_foreign_letter(rest) else after_elision(rest)) is some(after) {
    rest = after[leading_word(after).size..]
  }

  word = text[..text.size - rest.size]
  if word == plain or first_char(word) is some('\'' | '’') { none } else { word }
}

// What follows the apostrophe of d'Alembert. That of A'B or A'BC is a prime.
fn after_elision(text: Str) -> Str? {
  rest = try (text.strip_prefix("'") else text.strip_prefix("’"))
  word = leading_word(rest)
  is_name = word.get(0) is some('A'..='Z')
    and ((word.size > 2 and word[1] is not 'A'..='Z')
      or latex.after_foreign_letter(rest[word.size..]) is not none)
  if is_name { rest } else { none }
}

// Reads "i.e.", "s.t." or "Q.E.D.".
fn abbreviation(text: Str) -> Str? {
  var size = 0
  while leading_letters(text[size..]).size == 1 and text.get(size + 1) == '.' { size += 2 }
  if size >= 4 { text[..size] } else { none }
}

fn Scanner.before(self) -> prose.Before {
  last = @tokens.last() else return :other
  match last.kind {
    :number | :name if last.at.end == @at => :factor
    :relation => :sign
    :operator if last.text is "+" | "-" | "−" | "*" | "/" | "·" | "×" | "^" | "_" => :sign
    else => :other
  }
}

fn Scanner.scan_command(edit self, rest: Str) {
  command = leading_letters(rest[1..])
  size = command.size + 1
  if command.is_empty() {
    match rest.get(1) else 0 {
      '(' | '[' => @switch_math(true, 2)
      ')' | ']' => @switch_math(false, 2)
      '$' => @at += 2
      else => @at += 1
    }
  } else if notation.sign_commands.get(command) is some(sign) {
    @add(kind_of_sign(first_char(sign) else ' '), sign, size)
  } else if latex.read_opaque(rest) is some((argument, whole_size)) {
    @scan_opaque(command, argument, whole_size)
  } else if latex.prose_command_size(rest) is some(brace) {
    @open_group(rest, brace, is_title: false)
  } else if latex.title_command_size(rest) is some(brace) {
    @add(:stop, "", 0)
    @open_group(rest, brace, is_title: true)
  } else if command is "qed" | "square" | "blacksquare" {
    @add(:word, "qed", size)
  } else if command is "left" | "right" or (not @is_math and latex.font_switches.has(command)) {
    @at += size
  } else {
    @add(:standard, command, size)
  }
}

fn Scanner.open_group(edit self, rest: Str, brace: Int, is_title: Bool) {
  if latex.group(rest[brace..], rest[brace]) is some((inside, _)) {
    @groups.push(Group { end: @at + brace + 1 + inside.size, was_math: @is_math, is_title })
  }

  @switch_math(false, brace + 1)
}

// A title is a sentence by itself, unless a colon joins it to what follows.
fn Scanner.close_group(edit self) {
  group = @groups.pop() else panic("a group is open")
  if group.is_title and @tokens.last()?.kind != some(:punctuation) { @add(:stop, "", 0) }
  @switch_math(group.was_math, 1)
}

// An environment such as \begin{proof} is read as the heading that it prints.
fn Scanner.scan_opaque(edit self, command: Str, argument: Str, size: Int) {
  name = argument.trim_suffix("*")
  if command is not "begin" | "end" {
    @add(:standard, argument, size)
  } else if math_environments.has(name) {
    @switch_math(command == "begin", size)
  } else if name == "proof" or (command == "begin" and headings.theorem_words.has(name)) {
    @add(:stop, "", 0)
    @add(:word, if command == "end" { "qed" } else { name }, size)

    // The [Proof of Theorem 1] after \begin{proof} is a part of that heading.
    rest = @text[@at..]
    if command == "begin" and name == "proof" and latex.group(rest, '[') is not none {
      @open_group(rest, rest.size - rest.trim_start().size, is_title: true)
    } else {
      @add(:stop, "", 0)
    }
  } else {
    @at += size
  }
}

fn Scanner.scan_tag(edit self, rest: Str) -> Bool {
  if @is_math or not rest.starts_with("(") { return false }
  (inside, some(_)) = rest[1..].first_bytes(8).cut(')') else return false
  size = inside.size + 2
  if numbering.awaits_case_number(@tokens, @text)
      and numbering.is_number(inside)
      and not continues_formula(rest[size..]) {
    @add(:tag, "({inside})", size)
    return true
  }

  is_glued = @at > 0 and not @text[@at - 1].is_space() and @text[@at - 1] != '~'
  if (is_glued or @awaits_operand()) and not @is_joined_to_tag() { return false }
  is_code = not inside.is_empty() and inside.bytes.all(c => c is 'A'..='Z' | '0'..='9' | '*')
  is_item = inside is "†" | "a" | "b" | "c" | "d" | "i" | "ii" | "iii" | "iv"
  if not (is_code or is_item) { return false }

  // A hypothesis such as (H1) is never a formula.
  has_letter = inside.bytes.find_in(notation.ascii_letters) is not none
  if has_letter and not inside.starts_with("H") and continues_formula(rest[size..]) { return false }

  @add(:tag, "({inside})", size)
  true
}

fn Scanner.awaits_operand(self) -> Bool {
  last = @tokens.last() else return false
  @before() == :sign or (last.kind == :standard and functions.has(last.text))
}

// These may join two tags, as in (a)–(c) or (a) ⇒ (b).
const tag_links = word_set("- -- – ⇒ ⇔ → => <=>")

fn Scanner.is_joined_to_tag(self) -> Bool {
  tag = @tokens.last_items(3).last_where(it => it.kind == :tag) else return false
  link = @text[tag.at.end..@at].trim()
  link == "+" or tag_links.has(link)
}

// Whether a sign comes next, as in (2N)! or (2N) + 1. A star may be Markdown's, and the sign
// of (A) −n starts a formula of its own.
fn continues_formula(after: Str) -> Bool {
  rest = after.trim_start()
  next = first_char(rest) else return false
  (prose.is_operator(next) or prose.is_relation(next))
    and next != '*'
    and not (next is '−' | '±' and rest != after and rest.get(next.utf8_size()) != ' ')
    and not tag_links.keys().any(link => rest.starts_with(link))
}

fn Scanner.scan_sign(edit self, char: Char, rest: Str) {
  size = char.utf8_size()
  for (pair, sign) in [
    (":=", "="), ("<=", "≤"), (">=", "≥"), ("!=", "≠"), ("->", "→"), ("=>", "⇒"),
  ] {
    if rest.starts_with(pair) { return @add(:relation, sign, 2) }
  }

  suffix = leading_word(rest[size..])
  if notation.ordinal_size(@text, @at) is some(ending) {
    @add(:word, "th", ending)
  } else if notation.small_letter(char) is some((sign, letter)) {
    @add(:operator, sign, 0)
    at = Span { start: @at, end: @at + size }
    @tokens.push(Token { kind: :name, text: letter, at, stem: letter, stem_end: at.end })
    @at = at.end
  } else if char == '-' and not @is_math and is_hyphenated(suffix) {
    @add(:word, "-{suffix}", suffix.size + 1)
  } else if char is '∎' | '□' | '■' {
    @add(:word, "qed", size)
  } else {
    @add(kind_of_sign(char), rest[..size], size)
  }
}

// Whether this can be the end of a word such as "ε-net" or "n-th", and so isn't being subtracted.
fn is_hyphenated(suffix: Str) -> Bool {
  suffix is "th" | "to" or (suffix.size > 2 and not functions.has(suffix))
}

fn kind_of_sign(char: Char) -> Kind {
  match char {
    '(' | '[' | '{' | '⌊' | '⌈' | '⟨' => :opener
    ')' | ']' | '}' | '⌋' | '⌉' | '⟩' => :closer
    ',' | ';' | ':' | '—' => :punctuation
    _ if prose.is_relation(char) => :relation
    _ if prose.is_operator(char) => :operator
    else => :standard
  }
}
