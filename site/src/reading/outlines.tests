// What the tests of headings, endings and blocks share.
import ../answers { messages, strays }
import ../rules/analysis { analyze }
import ./blocks { read_outline }
import ./sentences

pub fn two_cases(first: Str, second: Str, conclusion: Str = "Thus in both cases") -> Text {
  "Fix n.\n{first}: n = 2. Choose k > n.\n{second}: n > 2. Then k > n. Choose j > n.\n{conclusion} j > n."
}

pub fn both_ended(first: Str, second: Str) -> List<Text> {
  [
    "k was introduced in {first}, which ended on line 2.",
    "j was introduced in {second}, which ended on line 3.",
  ]
}

// The blocks, the uses that mean nothing, and the warnings.
pub fn findings(text: Str) -> (List<Text>, Text, List<Text>) {
  (analyze(text).scopes.blocks.map(it => it.title), strays(text), messages(text))
}

// Each block's title, and the numbers of its first and last sentences.
pub fn outline(text: Str) -> Text {
  all = sentences.read_sentences(text)
  described = read_outline(all, text.size + 1).blocks.map(block => {
    first = all.count(it => it.span.start <= block.span.start)
    last = all.count(it => it.span.start < block.span.end)
    "{block.title} {first}-{last}"
  })

  described.join(", ")
}
