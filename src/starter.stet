// The word list that's built in.
import ./word_list { Scored }

// A line such as "60: Everyday words" gives the score of the words that follow it.
const text: [u8] = embed "starter.txt"

pub fn words() -> List<Scored> {
  var listed = List<Scored>(), score = word_list.usual_score
  for line in text.split('\n') {
    if line.cut(':') is (digits, some(_)) {
      score = digits.to_int() else panic("a heading starts with a score")
      continue
    }

    for phrase in line.words() {
      word = word_list.word_of(phrase) else panic("the starter list has only words")
      listed.push(Scored { word, score })
    }
  }

  listed
}

test "the starter list has each word once, and some of every length from 3 to 15" {
  listed = words()
  expect Set.of(listed.map(scored => scored.word)).size == listed.size
  for length in 3..=15 { expect listed.any(scored => scored.word.size == length) }
  expect listed.has(Scored { word: "ICECREAM", score: 70 })
}
