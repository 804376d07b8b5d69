// Learns the habits of a scanner and of a typist, and asks both about the same misspelled word.

import editcosts { Example, Model }

// Each item is an intended word and what came out, or just a word that came out right.
const scanner = """
  modern>modem corner>comer burn>bum learn>leam return>retum barn horn
  clear>dear close>dose uncle>unde cycle>cyde club
  little>1ittle table>tab1e still>sti1l letter rain near number under tune ton
  """

const typist = """
  their>thier weird>wierd receive>recieve ceiling>cieling eight
  going>goin making>makin reading>readin typing>typin sign finger great again
  note>mote nine>nime turn>turm number burner lemon then ten corn common
  """

fn examples_in(list: Str) -> List<Example> {
  list.words().map(item => {
    (intended, observed) = item.cut('>')
    Example { intended, observed: observed else intended }
  })
}

fn print_guesses(model: Model, observed: Str, candidates: [Text]) {
  Console.print("What was meant by {observed}?")
  for guess in model.rank(observed, candidates, limit: 3) {
    percent = (100.0 * guess.probability).to_fixed(1).pad_start(5)
    Console.print("{percent}%  {guess.candidate.pad_end(5)}  {guess.explanation}")
  }
}

fn main() {
  for (name, list) in [("scanner", scanner), ("typist", typist)] {
    model = editcosts.learn(examples_in(list))
    Console.print("== The {name}\n{model.confusion_table()}")
    print_guesses(model, "tom", ["tam", "ton", "top", "torn", "atom"])
    Console.print("")
  }
}
