// The questions that are asked on the bottom line, and what their answers do.
import ./app { App }
import ./files
import ./lexicon { MinScore }
import ./word_list
import ./writing { Line, Writing }

pub type Question = word_list | word_score | min_score | clue(entry: Text) | title | author

pub data Prompt { question: Question, answer: Text }

// Why an answer won't do.
type BadAnswer { advice: Text }

pub fn Question.label(self) -> Text {
  match self {
    :word_list => "Word list to load"
    :word_score => "Word;score"
    :min_score => "Lowest score allowed"
    :clue(entry) => "Clue for {entry}"
    :title => "Title"
    :author => "Author"
  }
}

pub fn ask(edit state: App, question: Question) {
  written = state.editor.writing()
  answer: Text = match question {
    :word_score => if state.word_at_hand() is some(word) { "{word};" } else { "" }
    :word_list | :min_score => ""
    :clue(entry) => written.clues.get(entry) else ""
    :title => written.title
    :author => written.author
  }

  state.prompt = Prompt { question, answer }
}

pub fn ask_for_clue(edit state: App) {
  match state.editor.entry() {
    some(entry) => ask(edit state, :clue(entry))
    none => state.tell("An entry needs all of its letters before it has a clue.")
  }
}

// Acts on the answer. If it won't do, the prompt stays open for it to be corrected.
pub fn submit(edit state: App, prompt: Prompt, now: Duration) {
  state.prompt = none
  state.clear_notice()
  act_on(edit state, prompt, now) catch bad {
    state.prompt = prompt
    state.tell(bad.advice)
  }
}

fn act_on(edit state: App, prompt: Prompt, now: Duration) {
  line = writing.line_of(prompt.answer)
  match prompt.question {
    :word_list => load_words(edit state, line)
    :word_score => score_word(edit state, line, now)
    :min_score => {
      score = parse_min_score(line) else fail BadAnswer { advice: "Type a score from 1 to 100." }
      state.change((edit editor) => editor.set_min_score(score))
    }
    :clue(entry) => write_clue(edit state, entry, line)
    :title => set_writing(edit state, Writing { ..state.editor.writing(), title: line })
    :author => set_writing(edit state, Writing { ..state.editor.writing(), author: line })
  }
}

fn set_writing(edit state: App, take written: Writing) {
  state.change((edit editor) => editor.set_writing(written))
}

fn load_words(edit state: App, name: Str) {
  known = state.editor.lexicon().lists
  loaded = state.files.read_list_file(files.expand_home(name), known) catch problem {
    fail BadAnswer { advice: "Not loaded: {problem.message}" }
  }

  state.tell(loaded.report(name))
  state.change((edit editor) => editor.load_list(loaded.list.words, loaded.source))
}

fn score_word(edit state: App, line: Str, now: Duration) {
  scored = word_list.parse_line(line) else fail BadAnswer {
    advice: "Type a word, a semicolon and a score from 0 to 100, as in ice cream;60",
  }

  state.give_score(scored, now)
}

fn parse_min_score(line: Str) -> MinScore? { MinScore.of(try line.to_int()) }

// After an entry's first clue, this goes straight on to the next entry that needs one.
fn write_clue(edit state: App, entry: Text, clue: Line) {
  var written = copy state.editor.writing()
  is_first = not written.clues.has(entry) and not clue.is_empty()
  written.set_clue(entry, clue)
  set_writing(edit state, written)
  if is_first and state.change((edit editor) => editor.skip_to_unclued()) {
    ask_for_clue(edit state)
  }
}
