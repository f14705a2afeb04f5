// LaTeX's markup: which commands the page knows, and how far their arguments reach.
import ./headings
import ./notation { leading_letters, spaces, word_set }
import ./notes

// Only a braced argument has to be there. A position is one like [t], a gap one like [2pt], and a
// marker one like [(a)].
type Argument = braced | bracketed | position | gap | marker | length

const bare_layout = word_set("""
  , ; : > ! / quad qquad enspace enskip space thinspace medspace thickspace negthinspace hfil hfill
  smallskip medskip bigskip smallbreak medbreak bigbreak vfil vfill par newline newpage clearpage
  break nobreak allowbreak goodbreak indent noindent leavevmode centering raggedright raggedleft
  strut mathstrut displaystyle textstyle limits nolimits nonumber notag qedhere phantomsection
  """)

// The commands that only arrange the text, with those of their arguments that aren't text. So the
// last argument of \multicolumn{2}{c}{…} is left to be read.
table layout_arguments(command: Str) -> List<Argument>? {
  `\`                                         => [:gap]
  "hspace" or "vspace" or "mspace" or "addvspace" or "cline" => [:braced]
  "phantom" or "hphantom" or "vphantom" or "tag" or "index" => [:braced]
  "label" or "chapter" or "section" or "subsection" or "subsubsection" => [:bracketed, :braced]
  "item" or "linebreak" or "nolinebreak" or "pagebreak" or "nopagebreak" => [:marker]
  "kern" or "mkern" or "hskip" or "vskip" or "mskip" => [:length]
  "parindent" or "parskip" or "itemsep" or "arraycolsep" => [:length]
  "setlength" or "addtolength" or "multicolumn" or "resizebox" => [:braced, :braced]
  "color" or "textcolor" or "includegraphics" => [:bracketed, :braced]
  "bibitem"                                   => [:bracketed, :braced]
  "rule"                                      => [:bracketed, :braced, :braced]
  else                                        => none
}

table environment_arguments(name: Str) -> List<Argument>? {
  "array" or "subarray" or "tabular" or "longtable" or "alignedat" => [:position, :braced]
  "tabular*" or "tabularx"                     => [:braced, :position, :braced]
  "thebibliography"                            => [:braced]
  "minipage"                                   => [:position, :gap, :position, :braced]
  "aligned" or "gathered" or "matrix*" or "pmatrix*" or "bmatrix*" => [:position]
  "figure" or "figure*" or "table" or "table*" => [:bracketed]
  "enumerate" or "itemize" or "description"    => [:bracketed]
  else                                         => none
}

// The commands whose last argument is prose, even in a formula, with the arguments before that one.
table prose_arguments(command: Str) -> List<Argument>? {
  "text" or "mbox" or "hbox" or "fbox" or "intertext" => []
  "emph" or "textbf" or "textit" or "textsc" or "textsl" => []
  "textrm" or "textsf" or "texttt" or "textup" or "textnormal" => []
  "makebox" or "framebox" => [:bracketed, :bracketed]
  "raisebox"              => [:braced, :bracketed, :bracketed]
  "parbox"                => [:position, :gap, :position, :braced]
  else                    => none
}

// The commands that print something with no symbols in it.
const opaque_commands = word_set("""
  begin end ref eqref cref Cref autoref pageref url
  cite citep citet citealp citealt citeauthor citeyear parencite textcite autocite footcite
  """)

// These are opaque too, and one letter after them needs no braces.
const fonts = word_set("mathbb mathrm operatorname")

pub const font_switches = word_set("bf it em sc bfseries itshape scshape")

// What stands in for each byte of layout. It's white space that nobody types.
pub const filler = "\u{c}"

// The text with its preamble, its layout and its notes blanked out. Every other byte keeps its
// place.
pub fn without_layout(source: Str) -> Text {
  text = notes.without_notes(source)
  var kept = filler.repeat(preamble_size(text))
  while text[kept.size..].find('\\') is some(distance) {
    kept += text[kept.size..kept.size + distance]
    kept += if layout_size(text[kept.size..]) is some(size) { filler.repeat(size) } else { `\` }
  }

  kept + text[kept.size..]
}

fn preamble_size(text: Str) -> Int {
  var start = 0
  for line in text.split('\n') {
    if line.cut_text(`\begin{document}`) is (before, some(_))
        and before.count("%") == before.count(`\%`) {
      return start + before.size
    }

    start += line.size + 1
  }

  0
}

// Each \label that could be a statement's, and where it stands. One in a comment, or inside an
// environment such as equation, isn't.
pub fn statement_labels(source: Str) -> List<(Text, Int)> {
  var found = List<(Text, Int)>(), environments = List<Text>(), at = preamble_size(source)
  while source[at..].bytes.find_in(command_or_comment) is some(distance) {
    at += distance
    if source[at] == '%' {
      at += source[at..].cut('\n').0.size
      continue
    }

    (command, rest) = read_command(source[at..])
    if command is "begin" | "end" | "label" and group(rest, '{') is some((name, _)) {
      match command {
        "begin" => environments.push(name.trim_suffix("*"))
        "end" => _ = environments.pop()
        else => if environments.last_items(1)
            .all(it => it == "document" or headings.theorem_words.has(it)) {
          found.push((name, at))
        }
      }
    }

    at = source.size - rest.size
  }

  found
}

const command_or_comment = ascii_set(`\%`)

// The name of the command that `text` starts with, and what follows it and any star.
fn read_command(text: Str) -> (Str, Str) {
  letters = leading_letters(text[1..])
  name = if letters.is_empty() { text[1..].first_bytes(1) } else { letters }
  rest = text[1 + name.size..]
  (name, if name == letters or name == `\` { rest.trim_prefix("*") } else { rest })
}

// The size of a layout command, with any comment that follows it.
fn layout_size(text: Str) -> Int? {
  after = try after_layout(text)
  has_comment = after.trim_start_chars(spaces).starts_with("%")
  text.size - after.size + (if has_comment { after.cut('\n').0.size } else { 0 })
}

fn after_layout(text: Str) -> Str? {
  (command, rest) = read_command(text)
  if bare_layout.has(command) { return rest.trim_prefix(`{}`) }
  if command == "item" and title_command_size(text) is not none { return none }
  if command != "begin" { return skip(rest, try layout_arguments(command)) }
  (name, after) = try group(rest, '{')
  skip(after, try environment_arguments(name))
}

// The size of a command such as \text, as far as the brace that opens its prose.
pub fn prose_command_size(text: Str) -> Int? {
  (command, rest) = read_command(text)
  after = (try skip(rest, try prose_arguments(command))).trim_start_chars(spaces)
  if after.starts_with(`{`) { text.size - after.size } else { none }
}

// Whether the braces around this only set its font, as in {\bf …} or {\textbf{…}}.
pub fn starts_with_font(text: Str) -> Bool {
  text.starts_with(`\`)
    and (font_switches.has(read_command(text).0) or prose_command_size(text) is not none)
}

// What follows the \textbf{ or {\bf that `text` starts with, if it does.
pub fn after_fonts(text: Str) -> Str {
  var rest = text
  while starts_with_font(rest.trim_prefix(`{`)) {
    rest = rest.trim_prefix(`{`)
    rest = if prose_command_size(rest) is some(brace) {
      rest[brace + 1..]
    } else {
      read_command(rest).1
    }

    rest = rest.trim_start()
  }

  rest
}

// The size of \paragraph{…} or \item[…] as far as its prose, which may be a heading.
pub fn title_command_size(text: Str) -> Int? {
  (command, after) = read_command(text)
  rest = if command == "item" { after } else { try skip(after, [:bracketed]) }
  is_title = match command {
    "paragraph" | "subparagraph" => group(rest, '{') is not none
    "item" => group(rest, '[') is some((inside, _)) and not fits(inside, :marker)
    else => false
  }

  if is_title { text.size - rest.trim_start().size } else { none }
}

// The main argument of a command such as \cite or \mathbb, and the size of the whole command.
pub fn read_opaque(text: Str) -> (Str, Int)? {
  (command, rest) = read_command(text)
  if not fonts.has(command) and not opaque_commands.has(command) { return none }
  bare = rest.trim_start_chars(spaces)
  if fonts.has(command) and bare.get(0) is some('a'..='z' | 'A'..='Z' | '0'..='9') {
    return (bare[..1], text.size - bare.size + 1)
  }

  (argument, after) = try group(try skip(rest, [:bracketed, :bracketed]), '{')
  (argument, text.size - after.size)
}

// What follows these arguments.
fn skip(text: Str, arguments: [Argument]) -> Str? {
  var rest = text
  for argument in arguments {
    rest = match argument {
      :braced => try (group(rest, '{')?.1 else after_command(rest))
      :length => after_length(rest.trim_start_chars(spaces).trim_prefix("=")) else rest
      else => match group(rest, '[') {
        some((inside, after)) if fits(inside, argument) => after
        else => rest
      }
    }
  }

  rest
}

// A row of a formula may begin with an interval, as in \\ [a, b].
fn fits(inside: Str, argument: Argument) -> Bool {
  match argument {
    :position => inside is "t" | "b" | "c" | "l" | "r"
    :gap => after_length(inside) is some(rest) and rest.is_blank()
    :marker => inside == `$\bullet$`
      or (leading_letters(inside).size <= 4
        and not [" ", "~", "$", `\(`].any(it => inside.contains(it)))
    else => true
  }
}

// What's inside the brackets that `text` starts with, and what follows them. They have to close
// within the paragraph, so that a half-typed command doesn't swallow the proof.
pub fn group(text: Str, open: u8) -> (Str, Str)? {
  rest = text.trim_start_chars(spaces).trim_prefix("\n").trim_start_chars(spaces)
  if rest.get(0) != open { return none }
  close: u8 = if open == '[' { ']' } else { '}' }
  var depth = 0, at = 1
  while rest.get(at) is some(byte) {
    if byte == close and depth == 0 { return (rest[1..at], rest[at + 1..]) }
    match byte {
      '{' => depth += 1
      '}' => depth -= 1
      '\\' => at += 1
      '\n' if rest[at + 1..].cut('\n').0.is_blank() => return none
      else => {}
    }

    at += 1
  }

  none
}

// A length may be named by a command, as in \setlength\parskip or 2\baselineskip.
fn after_command(text: Str) -> Str? {
  name = leading_letters(try text.strip_prefix(`\`))
  if name.is_empty() or notation.letter_commands.has(name) { none } else { text[1 + name.size..] }
}

const amount = ascii_set(" +-.0123456789")
const units = word_set("pt pc in bp cm mm dd cc sp em ex mu fill fil")

// What follows a length such as -2pt or "1cm plus 2mm".
fn after_length(text: Str) -> Str? {
  var rest = try after_measure(text)
  for word in ["plus", "minus"] {
    if rest.trim_start_chars(spaces).strip_prefix(word) is some(stretch) {
      rest = after_measure(stretch) else rest
    }
  }

  rest
}

fn after_measure(text: Str) -> Str? {
  rest = text.trim_start_chars(amount)
  for unit in units {
    if rest.starts_with(unit) { return rest[unit.size..] }
  }

  after_command(rest)
}

pub const one_argument = word_set("sqrt pmod mathbf mathfrak mathsf mathit boldsymbol bm underline")
const two_arguments = word_set("frac dfrac tfrac binom dbinom tbinom")

// Whether LaTeX takes just the next letter as an argument, as it does after x^ or \frac1.
pub fn awaits_argument(before: Str) -> Bool {
  text = before.trim_end_chars(spaces)
  (last, earlier) =
    (last_command(text), last_command(without_argument(text).trim_end_chars(spaces)))
  text.ends_with("_")
    or text.ends_with("^")
    or one_argument.has(last)
    or two_arguments.has(last)
    or (if text.ends_with("]") { earlier == "sqrt" } else { two_arguments.has(earlier) })
}

// The name of the command that `text` ends with. It's empty if there's none.
pub fn last_command(text: Str) -> Str {
  before = text.trim_end_chars(notation.ascii_letters)
  if before.ends_with(`\`) and not before.ends_with(`\\`) { text[before.size..] } else { "" }
}

// What comes before the command, group or character that `text` ends with.
fn without_argument(text: Str) -> Str {
  command = last_command(text)
  if not command.is_empty() { return text[..text.size - command.size - 1] }
  if text.ends_with(`{`) { return "" }
  if text.ends_with("]") { return text.cut_last('[').0 }
  if not text.ends_with("}") { return text.first_bytes(max(text.size - 1, 0)) }

  var depth = 0
  for at, byte in reverse text.bytes {
    if byte == '}' { depth += 1 }
    if byte == '{' { depth -= 1 }
    if depth == 0 { return text[..at] }
  }

  ""
}

const text_accents = word_set("\" ' ` ^ ~ = . H c d k r u v")
const foreign_letters = word_set("i j l L o O aa AA ae AE oe OE ss")

// What follows the letter that `text` starts with, if that's one such as \"o, {\H o} or \ss{}.
pub fn after_foreign_letter(text: Str) -> Str? {
  inside = text.strip_prefix(`{`) else return after_letter_command(text)
  (try after_letter_command(inside)).strip_prefix("}")
}

fn after_letter_command(text: Str) -> Str? {
  if not text.starts_with(`\`) { return none }
  (command, rest) = read_command(text)
  if foreign_letters.has(command) { return rest.trim_prefix(`{}`) }
  if not text_accents.has(command) { return none }
  if group(rest, '{') is some((_, after)) { return after }

  letter = rest.trim_start_chars(spaces)
  if letter.strip_prefix(`\i`) is some(after) { return after.trim_prefix(`{}`) }
  if leading_letters(letter).is_empty() { none } else { letter[1..] }
}
