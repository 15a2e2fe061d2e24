// A save holds just a seed, so other tables would change the question that someone has in hand.
// These checksums pin down seeds 0 to 49 of each lesson, in the order that the lessons are taught.
import random
import ./advice
import ./appointment
import ./drill { Setting }
import ./lesson
import ./question { Question }
import ./samples
import ./story
import ./trip { Errand }
import ./verdict
import ./walkthrough

// All that a question asks and prints, its worked answer, and what's said of some muddled trips.
fn transcript(asked: Question, seed: Int) -> Text {
  Errand { from, to, day, deadline, change, .. } = asked.errand
  var lines: List<Text> = ["{from.name} {to.name} {day.name} {deadline} {change?.minutes else 0}"]
  lines.append(asked.cells.map(it => it.label() + (it.footnote?.exception.text() else "")))
  lines.append(walkthrough.steps(asked))
  var rng = random.new(seed)
  for _ in 0..10 {
    planned = samples.muddled_trip(asked, edit rng)
    lines.append(story.tell(asked, planned).beats.map(beat => "{beat.time} {beat.text}"))
    lines.push(match verdict.judge(asked, planned) {
      :accepted => "accepted"
      :misread(faults) => faults.map(it => advice.about(it, asked, planned).text).join(" ")
      else => "works"
    })
  }

  lines.join("\n")
}

fn with_text(checksum: Int, text: Str) -> Int {
  var sum = checksum
  for byte in text.bytes { sum = (sum * 257 + byte) % 999_999_937 }
  sum
}

data Checksums { cards: List<Int>, transcripts: List<Int> }

// The check-in switch may be used between beginning a question and answering it.
fn checksums(begun_on: Bool = false, now_on: Bool = false) -> Checksums {
  var found = Checksums { cards: [], transcripts: [] }
  for taught in lesson.all() {
    var of_cards = 0, of_transcripts = 0
    for seed in 0..50 {
      asked = Setting {
        lesson: taught,
        wants_best: seed % 2 == 0,
        seed,
        began_with_switch_on: begun_on,
        checks_in_early: now_on,
      }.question()

      of_cards = with_text(of_cards, appointment.all_words(asked.errand))
      of_transcripts = with_text(of_transcripts, transcript(asked, seed))
    }

    found.cards.push(of_cards)
    found.transcripts.push(of_transcripts)
  }

  found
}

test "each seed gives the question that it always has, with the switch off" {
  set_time_limit(120s)
  found = checksums(begun_on: false, now_on: false)
  expect found.cards == [
    301562655, 903938264, 301562655, 903938264, 738921155, 545330940,
    312782858, 991732878, 17784610, 58161776, 926037843, 593931567,
  ]
  expect found.transcripts == [
    963711846, 139475657, 1492796, 147771855, 414868094, 650063181,
    270784287, 830949031, 77206017, 409429919, 253286838, 683867657,
  ]
}

test "each seed gives the question that it always has, with the switch on" {
  set_time_limit(120s)
  found = checksums(begun_on: true, now_on: true)
  expect found.cards == [
    217757095, 761138502, 559972522, 64348614, 602247050, 460019559,
    504993137, 810869542, 417555362, 88026455, 926037843, 593931567,
  ]
  expect found.transcripts == [
    964931639, 809139289, 158171428, 184332048, 562607214, 160606854,
    653586117, 685738838, 411796053, 686653213, 253286838, 683867657,
  ]
}

test "each seed gives the question that it always has, if the switch is turned on partway" {
  set_time_limit(120s)
  found = checksums(begun_on: false, now_on: true)
  expect found.cards == [
    295296995, 134311440, 295296995, 134311440, 716157535, 123796006,
    877542097, 765376507, 175437224, 984053609, 926037843, 593931567,
  ]
  expect found.transcripts == [
    853025166, 315622798, 66070607, 553566488, 854340870, 730695955,
    97339264, 16888684, 803814326, 759030644, 253286838, 683867657,
  ]
}

test "each seed gives the question that it always has, if the switch is turned off partway" {
  set_time_limit(120s)
  found = checksums(begun_on: true, now_on: false)
  expect found.cards == [
    431658658, 142820946, 111428705, 299911698, 262310330, 989255621,
    321259852, 394238723, 220343736, 849327716, 926037843, 593931567,
  ]
  expect found.transcripts == [
    213336948, 521659010, 65283269, 968329455, 403127520, 113389077,
    884739389, 163870075, 167171614, 788253996, 253286838, 683867657,
  ]
}
