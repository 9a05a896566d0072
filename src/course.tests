import ./fixtures { graded, profiled }
import ./lexicon { Lexicon }

// Plans a course for a class that knows the first list, and should know every word.
fn planned(texts: [Text], taught_file: Str, max_to_teach: Size) -> List<Lesson> {
  lexicon = graded(["the", "fox; owl; yak; sea lion; X-ray"])
  var taught = Taught(lexicon)
  _ = taught.add_file(taught_file)
  assessed = texts.map(text => {
    counted = profiled(text, lexicon)
    ranking.assess(text, counted, 2, taught.knowledge(counted, 0), 100)
  })

  plan(assessed, taught, Goal { class_level: 0, target: 100 }, max_to_teach)
}

fn teaching_order(texts: [Text], taught_file: Str, max_to_teach: Size) -> Text {
  planned(texts, taught_file, max_to_teach)
    .map(each => each.teaches.map(usage => usage.headword()).join(", "))
    .join("|")
}

test teaching_order {
  ["fox, owl", "foxes, yak"], "", 9           => "fox, owl|yak"
  ["fox, owl", "foxes, yak"], "owls", 9       => "fox|yak"
  ["fox, owl, yak", "yak, owl", "yak"], "", 1 => "yak|owl|"
  ["fox, fox, owl", "owl", "owl"], "", 1      => "fox|owl|"
  ["sea lions", "sea lion, lion"], "", 9      => "sea lion|lion"
  ["X-\nrays", "X-ray"], "", 9                => "X-ray|"
  ["the Anna.", "anna", "anna"], "", 9        => "|anna|"
  ["leave, leaves", "leaf"], "", 9            => "leave|"
  ["leave, leaves, leaf", "leaf"], "", 9      => "leave, leaf|"
  ["leaf", "leaves", "leave"], "", 9          => "leaf||leave"
}

test "a lesson starts from the earlier ones, but keeps the rank that it has alone" {
  lessons = planned(["fox, owl, yak", "fox, fox, owl", "yak, yak, emu", "yak, owl"], "yak", 1)
  expect lessons.map(each => each.rank) == [2, 3, 4, 1]
  expect lessons.map(each => each.assessed.class_knows) == [33.3, 33.3, 66.6, 100]
  expect lessons.map(each => each.assessed.to_teach.size) == [2, 1, 1, 0]
  expect lessons.map(each => each.reaches) == [66.6, 100, 100, 100]
}

// Unlisted words that are akin in chains, as "leaf" is to "leaves" and "leaves" to "leave".
type Word = leaf | leaves | leave | leaving | left | axe | axes | ax | fox | foxes | owl
type Words = List<Word> where 1 <= it.size <= 6
type Texts = List<Words> where it.size <= 5
type Teach = Size where 1 <= it <= 3

fn are_one_family(first: Str, second: Str, lexicon: Lexicon) -> Bool {
  profiled("{first}, {second}", lexicon).usages.size == 1
}

test "a lesson's forms teach just the words that would be one family with them" (
  texts: Texts,
  from_file: List<Word>,
  max_to_teach: Teach,
) {
  lexicon = graded(["the", "fox; owl"])
  var so_far: List<Text> = from_file.first_items(2).map(word => word.name)
  lessons = planned(
    texts.map(text => text.map(word => word.name).join(", ")),
    so_far.join("\n"),
    max_to_teach,
  )

  for at, each in lessons {
    for usage in each.assessed.text.usages {
      forms = usage.forms.keys()
      is_taught = so_far.any(word => forms.any(form => are_one_family(word, form, lexicon)))
      expect each.assessed.knowledge.taught.has(usage.group) == is_taught
      expect not (is_taught and each.assessed.to_teach.has(usage))
      expect each.later[usage.group] == texts[at + 1..].count(text => {
        text.any(word => forms.any(form => are_one_family(word.name, form, lexicon)))
      })
    }

    for usage in each.assessed.to_teach.first_items(max_to_teach) { so_far += usage.forms.keys() }
  }
}
