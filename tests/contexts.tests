import chains { Chain, Evidence, Settings }
import random
import sim
import ./helpers { is_close }
import ./reference { Corpus, Reference, sequences_up_to }
import ./samples { chain_of }

test "the default settings are those that the README gives" {
  expect Settings {} == Settings { max_context: 3, min_evidence: 2, min_context: 1 }
  expect Chain<Char>.new().settings == Settings {}
}

test "a context with enough evidence is used, and a thin one gives way to a shorter one" {
  chain = chain_of(["xab", "xab", "yac"], Settings { max_context: 2, min_evidence: 2 })
  expect chain.evidence(['x', 'a'], 'b') == Evidence { context_size: 2, count: 2, total: 2 }
  expect chain.evidence(['x', 'a'], 'c') == Evidence { context_size: 2, count: 0, total: 2 }
  expect chain.evidence(['y', 'a'], 'b') == Evidence { context_size: 1, count: 2, total: 3 }
  expect chain.evidence(['y', 'a', 'c'], none) == Evidence { context_size: 1, count: 1, total: 1 }

  expect is_close(chain.probability("yab".char_list()).to_float(), 2.0 / 9.0)
  expect chain.probability("xac".char_list()).is_zero()
}

test "a step looks as far back as the settings allow, and no further" {
  max_context = each(0..=8)
  chain = chain_of(["xabcdey", "zabcdew"], Settings { max_context, min_evidence: 1 })
  total = match max_context {
    0 => 16
    1..=5 => 2
    else => 1
  }

  expect chain.evidence("xabcde".char_list(), 'y')
    == Evidence { context_size: min(max_context, 7), count: 1, total }
}

test "every step has the evidence that the plain version finds for it" (seed: u64) {
  var rng = random.new(seed)
  corpus = Corpus.made_up(edit rng, longest_context: 9)
  chain = corpus.chain()

  // Two words in a row have both familiar stretches and a join that may be new.
  word = corpus.words[0] + corpus.words[corpus.words.size - 1]
  for size in 0..=word.size {
    context = corpus.context("^{word[..size]}")
    followers = corpus.followers(context)
    for next in Set.of("{word}z$".bytes) {
      count = followers.count(follower => follower == next)
      expect chain.evidence(word[..size].char_list(), if next == '$' { none } else { Char(next) })
        == Evidence { context_size: context.size, count, total: followers.size }
    }
  }
}

test "anything may follow a rare symbol only if the context may be empty" {
  expect chain_of(["ab"]).probability(['b', 'a']).is_zero()

  loose = chain_of(["ab"], Settings { min_context: 0 })
  expect is_close(loose.probability(['b', 'a']).to_float(), 1.0 / 27.0)
}

test "a chain with no examples produces nothing" {
  expect chain_of([]).probability([]).is_zero()
  expect chain_of([]).evidence(['a'], 'b') == Evidence { context_size: 1, count: 0, total: 0 }
}

test "every short sequence has the probability that the plain version gives it" (plain: Reference) {
  chain = plain.chain()
  for sequence in sequences_up_to(3) + plain.examples {
    expect is_close(chain.probability(sequence).to_float(), plain.probability(sequence))
  }
}

test "a chain can produce each of its own examples" (plain: Reference) {
  chain = plain.chain()
  expect plain.examples.all(example => not chain.probability(example).is_zero())
}

test "evidence takes no memory for the part of a beginning that no context reaches" (seed: u64) {
  var rng = random.new(seed)
  corpus = Corpus.made_up(edit rng, longest_context: 9)
  chain = corpus.chain()
  beginning = "{"z".repeat(1000)}{corpus.words[0]}".char_list()
  reached = beginning.last_items(corpus.max_context)
  expect sim.bytes_allocated(() => { _ = chain.evidence(beginning, 'a') })
    <= sim.bytes_allocated(() => { _ = chain.evidence(reached, 'a') })
}

test "a context never gives way if the shortest one is longer than the longest" {
  settings = Settings { max_context: 2, min_evidence: 9, min_context: 5 }
  strict = chain_of(["xab", "yac"], settings)
  expect strict.evidence(['x', 'a'], 'b') == Evidence { context_size: 2, count: 1, total: 1 }
  expect strict.probability("xac".char_list()).is_zero()

  loose = chain_of(["xab", "yac"], Settings { ..settings, min_context: 1 })
  expect loose.evidence(['x', 'a'], 'b') == Evidence { context_size: 1, count: 1, total: 2 }
  expect loose.probability("xac".char_list()).to_float() == 0.25
}
