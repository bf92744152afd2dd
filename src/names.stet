// Names a place on the coast from the words of its memory.
import unicode

pub type Feature = cove | headland | fjord | beach

// `subject` comes from the memory, and `kind` is a word such as Bay.
pub data Name { subject: Text, kind: Text }

// Gives the memory's best subject that isn't `taken`, and doesn't stand in a name that the writer
// has `chosen`, or none if there's no such subject. `turn` picks among the words for the feature,
// so that neighbors can differ.
pub fn name(
  memory: Str,
  feature: Feature,
  turn: Size,
  taken: Set<Text>,
  chosen: [Wording] = [],
) -> Name? {
  subject = try subjects_of(memory)
    .first_where(offered => not taken.has(offered) and not stands_in(offered, chosen))
  kinds = words_for(feature).words().list()
  Name { subject, kind: kinds[turn % kinds.size] }
}

// A name's words without their case or the punctuation around them, each between spaces, so that
// looking for one wording in another only finds whole words.
pub type Wording { spaced: Text }

pub fn Wording.new(text: Str) -> Wording {
  var spaced = " "
  for written in unicode.words(parted(unicode.name_key(text).replace("’", "'"))) {
    // A mark that stands alone is kept, so that Blue Ball doesn't stand in "Blue & Ball".
    word = without_punctuation(written)
    spaced.add("{if word.is_empty() { written } else { word }} ")
  }

  Wording { spaced }
}

fn stands_in(subject: Str, chosen: [Wording]) -> Bool {
  if chosen.is_empty() { return false }
  wording = Wording(subject)
  chosen.any(other => other.spaced.contains(wording.spaced))
}

// Puts a space after each mark that parts words without one. A hyphen doesn't.
fn parted(text: Str) -> Text {
  text.replace("—", "— ").replace("–", "– ").replace("…", "… ").replace("...", "... ")
}

// This goes by graphemes, since an emoji such as a red heart ends in a character that's no symbol.
fn without_punctuation(word: Str) -> Text {
  parts = unicode.graphemes(word).list()
  first = parts.find_where(part => not is_punctuation(part)) else return ""
  last = parts.find_last_where(part => not is_punctuation(part)) else panic("the first is one")
  parts[first..=last].join("")
}

fn is_punctuation(grapheme: Str) -> Bool {
  grapheme.chars.first() is some(letter) and unicode.is_punctuation_or_symbol(letter)
}

// A word that's listed twice comes up twice as often.
table words_for(feature: Feature) -> Str {
  :cove     => "Bay Cove Haven Bay Cove Bight"
  :headland => "Point Head Ness"
  :fjord    => "Fjord Sound Firth"
  :beach    => "Sands Strand"
}

const determiners: Set<Text> =
  word_set("a an the my our his her their your some every another both one two")

const small_words: Set<Text> = word_set("""
  about across after again against all along also am and any are around as at away back be because
  been before behind being between but by came can could did do does down ever far for from get go
  goes going gone got had has have he here him how i i'd i'll i'm i've if in inside into is it it's
  its just last like made me more most much near never no nobody not now of off on once only onto or
  ours ourselves out outside over past said she so someone still than that them then there these they
  this those though through throughout to today too took under until up us very was we went were what
  when where which while who will with without would yet you didn't don't wasn't couldn't can't won't
  """)

// The full stop after one of these ends neither a sentence nor a name.
const titles: Set<Text> = word_set("Mr Mrs Ms Mx Dr Prof Rev St Mt")

fn word_set(words: Str) -> Set<Text> { Set.of(words.words().map(word => "{word}")) }

// A run of telling words, with no small word or punctuation between them.
data Phrase { words: List<Text> = [], determiner: Text? = none, is_proper: Bool = false }

// A memory's proper names, and then its things, such as "the blue ball", each in the order written.
// Only a memory with neither offers its longest word that doesn't look like a verb.
fn subjects_of(memory: Str) -> List<Text> {
  found = phrases_of(words_of(memory))
  proper_names = found.filter(phrase => phrase.is_proper)
  things = found.filter(phrase => phrase.determiner is not none)
  best = proper_names + things
  if best.first() is some(first) {
    // The first choice is offered even if it looks like an action, so "We both walked the canal"
    // offers Walked and then Canal. `is_action` only keeps a place from falling back on a verb when
    // the first choice is taken. Asking it of the first too would rename places on people's
    // posters.
    fallbacks = best[1..].filter(phrase => not phrase.is_action())
    return [first.subject()] + fallbacks.map(phrase => phrase.subject())
  }

  words = found.flat_map(phrase => phrase.words)
  longest = words.max_by(word => (not is_verb(unicode.lower(word)), word.char_count()))
    else return [capitalized(memory)]
  [capitalized(longest)]
}

fn Phrase.subject(self) -> Text {
  // In "the cat visited", the second word is no part of the thing.
  size = if not @is_proper and @words.get(1) is some(next) and is_verb(next) { 1 } else { 2 }
  @words.first_items(size).map(word => capitalized(word)).join(" ")
}

// In "we both walked" or "no one noticed", the determiner stands alone, and no thing follows it.
fn Phrase.is_action(self) -> Bool {
  (@determiner == "both" or @determiner == "one") and is_verb(unicode.lower(@words[0]))
}

const past_tenses: Set<Text> = word_set(
  "ate blew broke died fell flew gave grew left met ran rang sang sat saw slept stole stood stuck woke won"
)

// A short word that ends in "ed", such as "bed" or "shed", is more likely to be a thing.
fn is_verb(word: Str) -> Bool {
  past_tenses.has(word) or (word.size > 4 and word.ends_with("ed"))
}

// `bare` is the word without the punctuation around it, and is empty if it has nothing else.
data Word { written: Text, bare: Text }

fn words_of(memory: Str) -> List<Word> {
  unicode.words(parted(memory)).map(written => Word { written, bare: without_punctuation(written) })
}

fn phrases_of(words: [Word]) -> List<Phrase> {
  var found = List<Phrase>(), phrase = Phrase {}
  for at, word in words {
    match role_of(word, before: words[..at]) {
      :determiner(determiner) => found.push(replace(edit phrase, Phrase { determiner }))
      :filler => found.push(replace(edit phrase, Phrase {}))
      :telling(is_proper) => {
        if is_proper != phrase.is_proper { found.push(replace(edit phrase, Phrase { is_proper })) }
        phrase.words.push(word.bare)
      }
    }

    if word.ends_a_phrase() { found.push(replace(edit phrase, Phrase {})) }
  }

  (found + [phrase]).filter(each_phrase => not each_phrase.words.is_empty())
}

// A filler is a small word, or has no letters.
type Role = determiner(Text) | filler | telling(is_proper: Bool)

fn role_of(word: Word, before: [Word]) -> Role {
  plain = unicode.lower(word.bare).replace("’", "'")
  if determiners.has(plain) { return :determiner(plain) }
  if small_words.has(plain) or not word.has_letters() { return :filler }

  // A sentence's first word would have a capital anyway, so that doesn't make it a proper name.
  has_a_capital = word.bare.chars.any(letter => unicode.is_upper(letter))
  :telling(has_a_capital and not awaits_a_first_word(before))
}

// Whether the next word with letters is the first of its sentence. It is if there has been none
// since the memory began or the last sentence ended, so a time, a bullet or an emoji may come
// before it.
fn awaits_a_first_word(words: [Word]) -> Bool {
  latest = words.last_where(word => word.has_letters() or word.ends_a_sentence()) else return true
  latest.ends_a_sentence()
}

// Unicode counts one emoji as a letter.
fn Word.has_letters(self) -> Bool {
  @bare.chars.any(letter => unicode.is_letter(letter) and letter != 'ℹ')
}

fn Word.is_a_title_with_its_stop(self) -> Bool {
  titles.has(@bare) and @written.ends_with("{@bare}.")
}

// Any punctuation after a word ends its phrase.
fn Word.ends_a_phrase(self) -> Bool {
  not @written.ends_with(@bare) and not @is_a_title_with_its_stop()
}

fn Word.ends_a_sentence(self) -> Bool {
  if @is_a_title_with_its_stop() { return false }
  (trimmed, _) = unicode.split_suffix_where(@written, letter => may_trail_a_sentence(letter))
  @written.ends_with(":") or [".", "!", "?", "…"].any(stop => trimmed.ends_with(stop))
}

// A quotation mark, which faces either way in some language, a dash, or a part of an emoji.
fn may_trail_a_sentence(letter: Char) -> Bool {
  match unicode.category(letter) {
    :initial_punctuation | :final_punctuation | :dash_punctuation => true
    :other_symbol | :modifier_symbol | :nonspacing_mark | :format => true
    else => letter is '"' | '\''
  }
}

fn capitalized(word: Str) -> Text {
  initial = unicode.first_graphemes(word, 1)
  unicode.upper(initial) + word[initial.size..]
}
