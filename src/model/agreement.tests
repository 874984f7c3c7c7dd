// Compares the interpreter with the model, on made-up scripts.
import big { Nat }
import random
import ../interpreter { Answer }
import ../mistake { Mistake }
import ../parser
import ../running
import ./maker { Mood }
import ./model { Ending, Endings, Played, Problem, Value }
import ./writer

pub data Trial { source: Text, limit: Size, played: Played }

// Makes up scripts until there's one that the model can play out.
pub fn next_trial(edit rng: random.Rng, mood: Mood) -> Trial {
  loop {
    sample = writer.written(maker.made_up(edit rng, mood), u64(rng.below(1000)))
    limit = Size(rng.below(4))
    if model.play_out(sample, limit) is some(played) {
      return Trial { source: sample.source, limit, played }
    }
  }
}

fn agrees(answer: Answer, words: [Text], played: Endings) -> Bool {
  kept = model.rows(played)
  odds = answer.odds else return kept.is_empty()
  var found = Map<Ending, Nat>()
  if not odds.cut_off.is_zero() { found[:cut_off] = odds.cut_off }
  for outcome, weight in odds.weights {
    shown: Value = match outcome {
      :number(number) => :number(number)
      :truth(truth) => :truth(truth)
      :word(word) => :word(words[word])
    }

    found[:shown(shown)] = weight
  }

  found.size == kept.size and kept.all((ending, weight) => {
    found.get(ending) is some(other) and other.mul(model.sum(kept)) == weight.mul(odds.total)
  })
}

// A term may be pointed to by an opening bracket, or by what follows it.
fn Trial.has_reached(self, mistake: Mistake) -> Bool {
  @played.slips.any(slip => {
    @source.skip(slip.at, "(") == @source.skip(mistake.at, "(")
      and mistake.message.contains(slip.problem.message_has)
  })
}

// Says how the interpreter differs from the model, with the script, or else returns "".
pub fn Trial.disagreement(self) -> Text {
  script = parser.parse(@source)
  details = "with --limit {@limit}, and the mistakes {@played.slips.keys()}:{@source}"
  answers = running.answers(script, @limit) catch Mistake(mistake) {
    return if @has_reached(mistake) { "" } else { "no run reaches {mistake}, {details}" }
  }

  if not @played.slips.is_empty() { return "a mistake was missed, {details}" }
  for at, endings in @played.questions {
    if not agrees(answers[at], script.words, endings) { return "answer {at} is wrong, {details}" }
  }

  ""
}

// Many made-up scripts have only one outcome. Those are compared too, but don't count.
fn Trial.is_telling(self) -> Bool {
  not @played.slips.is_empty()
    or @played.questions.any(endings => endings.count((ending, _) => ending is :shown(_)) > 1)
}

// Stops at the first disagreement.
fn compare_some(seed: u64, mood: Mood) -> Text {
  var rng = random.new(seed), telling = 0
  while telling < 5 {
    trial = next_trial(edit rng, mood)
    disagreement = trial.disagreement()
    if not disagreement.is_empty() { return disagreement }
    if trial.is_telling() { telling += 1 }
  }

  ""
}

test "every answer is what playing out each run gives" (seed: u64) {
  set_time_limit(120s)
  expect compare_some(seed, :careful) == ""
}

test "a mistake is reported if, and only if, some run reaches it" (seed: u64) {
  set_time_limit(120s)
  expect compare_some(seed, :careless) == ""
}

test "a number is too large if, and only if, some run needs one that doesn't fit" (seed: u64) {
  set_time_limit(120s)
  expect compare_some(seed, :huge) == ""
}

// Otherwise a change to the maker could leave the tests above with nothing to find.
test "each kind of mistake is the only one in some made-up script" {
  set_time_limit(120s)
  var rng = random.new(1), alone = Set<Problem>()
  for _ in 0..500 {
    mood: Mood = if alone.has(:too_large) { :careless } else { :huge }
    if next_trial(edit rng, mood).played.slips.keys() is [slip] { alone.add(slip.problem) }

    if alone.size == Problem.all.size { break }
  }

  expect Problem.all.filter(problem => not alone.has(problem)) == []
}
