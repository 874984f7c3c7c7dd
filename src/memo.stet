// Answers that have been worked out, by what was asked. interpreter/memory.stet says which are
// kept, and for how long.

// The first `lasting` answers are never forgotten.
pub type Memo<K: Key + Copy + Owned, V: Copy + Owned> {
  answers: Map<K, V> = Map(),
  lasting: Size = 0,
}

pub fn Memo.new<K: Key + Copy + Owned, V: Copy + Owned>() -> Memo<K, V> { Memo {} }

pub type Fate = keep | forget

pub fn Memo.get(self, key: K) -> read V? {
  from self

  @answers.get(key)
}

pub fn Memo.add(edit self, take key: K, take answer: V) { @answers.put(key, answer) }

// Passes the answer for a key to `finish`. If it isn't known, it's worked out, and `fate` says
// whether it's added.
pub fn Memo.with_answer<K: Key + Copy + Owned, V: Copy + Owned, R: Owned, E>(
  edit self,
  take key: K,
  fate: Fate,
  work_out: fn(K) -> V fails E,
  finish: fn(V) -> R,
) -> R {
  // What's used for a key is what was stored for it, or else what's worked out for it now.
  claim if succeeds {
    if (old @answers).get(old key) is some(known) {
      identical(result, finish(known))
    } else {
      work_out(old key) returns answer and identical(result, finish(answer))
    }
  }

  // An answer is only ever stored for the key that it was worked out for.
  claim every stored_key, stored in @answers {
    if (old @answers).get(stored_key) is some(before) {
      identical(stored, before)
    } else {
      stored_key == old key and work_out(old key) returns answer and identical(stored, answer)
    }
  }

  if @answers.get(key) is some(known) { return finish(known) }
  answer = work_out(key)
  finished = finish(answer)
  if fate is :keep { @add(key, answer) }
  finished
}

// Keeps for good, or else forgets, all that has been added since the last checkpoint.
pub fn Memo.checkpoint(edit self, fate: Fate) {
  // No answer that's left has changed, or moved to another key.
  claim every key, answer in @answers {
    (old @answers).get(key) is some(before) and identical(answer, before)
  }

  match fate {
    :keep => @lasting = @answers.size
    :forget => while @answers.size > @lasting {
      // A Map is in the order that its keys were added in.
      newest = copy @answers.key_at(@answers.size - 1)
      _ = @answers.swap_remove(newest)
    }
  }
}

test "a checkpoint decides the fate of just what was added since the last" {
  var memo = Memo<Int, Int>()
  for (key, fate) in [(1, Fate.keep), (2, :forget), (3, :keep), (4, :forget)] {
    memo.add(key, 10 * key)
    memo.checkpoint(fate)
  }

  expect memo.answers.entry_list().map(entry => (entry.key, entry.value)) == [(1, 10), (3, 30)]
}

test "an answer is worked out again only if it wasn't kept" {
  var memo = Memo<Int, Int>()
  expect memo.with_answer(1, :forget, key => key + 10, answer => -answer) == -11
  expect memo.with_answer(1, :keep, key => key + 20, answer => -answer) == -21
  expect memo.with_answer(1, :forget, key => key + 30, answer => -answer) == -21
}
