// The questions that are asked on the bottom line, and what their answers do.
import ./app { App }
import ./lexicon { MinScore }
import ./word_list

pub table Question | label: Str {
  word_score       | "Word;score"
  min_score        | "Lowest score allowed"
}

pub data Prompt { question: Question, answer: Text }

pub fn ask(edit state: App, question: Question) {
  answer: Text = match question {
    :word_score => if state.word_at_hand() is some(word) { "{word};" } else { "" }
    :min_score => ""
  }

  state.prompt = Prompt { question, answer }
}

// Acts on the answer. If it won't do, the prompt stays open for it to be corrected.
pub fn submit(edit state: App, prompt: Prompt) {
  state.notice.clear()
  match prompt.question {
    :word_score => {
      scored = word_list.parse_line(prompt.answer) else {
        state.notice = "Type a word, a semicolon and a score from 0 to 100, as in ice cream;60"
        return
      }

      state.editor.rescore(scored)
      ban = if state.editor.lexicon().allows(scored.word) { "" } else { ", so it isn't allowed" }
      state.notice = "{scored.word} scores {scored.score}{ban}."
    }
    :min_score => {
      score = parse_min_score(prompt.answer) else {
        state.notice = "Type a score from 1 to 100."
        return
      }

      state.editor.set_min_score(score)
    }
  }

  state.prompt = none
}

fn parse_min_score(text: Str) -> MinScore? { MinScore.of(try text.trim().to_int()) }
