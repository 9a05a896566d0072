// Runs the real main on drawn lists and texts, and compares all that it prints with a model. The
// model counts word by word, and calls none of the program's code.
import server/scenarios { run_command, write_file }
import ./coverage { Percent }
import ./main

type Animal = cat | elk | emu | fox | owl | yak

// A word of a text. Anna is always a name, since an animal opens each sentence. An animal with a
// capital opens a new one, so it's a name just if a names file has it, no list does, and the text
// never has it in lower case.
type Token = one(Animal) | possessive(Animal) | capital(Animal) | anna

type Content =
  | story(Animal, Tokens)
  | wordless
  | not_utf8
  | not_txt
  | hidden
  | endings
  | irregular
  | taught(TaughtFile)
  | names(WordList)

type Tokens = List<Token> where it.size <= 24
type TaughtFile = List<Token> where it.size <= 3
type WordList = List<Animal> where it.size <= 4
type WordLists = List<WordList> where 1 <= it.size <= 3
type Contents = List<Content> where it.size <= 4
type ClassLevel = Size where it < 3
type Teach = Int where 1 <= it <= 4

const unlisted = 9

data Model {
  lists: WordLists,
  class_level: Int,
  target: Percent,
  teach: Int,
  is_course: Bool,
  taught: List<Animal> = [],
  later_texts: List<List<Token>> = [],
}

fn Token.animal(self) -> Animal? {
  if self is :one(animal) | :possessive(animal) { animal } else { none }
}

fn Token.written(self) -> Text {
  match self {
    :one(animal) => animal.name
    :possessive(animal) => "{animal.name}'s"
    :capital(animal) => animal.name[..1].upper_ascii() + animal.name[1..]
    :anna => "Anna"
  }
}

fn Token.in_story(self) -> Text {
  if self is :capital(_) { ". {@written()}" } else { @written() }
}

// The model takes any capital that's left for a name.
fn without_idle_capitals(tokens: [Token], given: [Animal]) -> List<Token> {
  tokens.map(token => if token is :capital(animal) and not given.has(animal) {
    :one(animal)
  } else {
    token
  })
}

fn share(count: Int, total: Int) -> Text { "{count * 100 / total}.{count * 1000 / total % 10}%" }

fn label(level: Int) -> Text {
  if level == unlisted { "unlisted" } else { "L{level}" }
}

fn Model.level(self, animal: Animal) -> Int {
  @lists.find_where(list => list.has(animal)) else unlisted
}

fn Model.known(self, text: [Token], level: Int, taught: [Animal] = []) -> Int {
  text.count(
    token => token.animal() is not some(animal) or @level(animal) <= level or taught.has(animal)
  )
}

fn Model.is_enough(self, known: Int, text: [Token]) -> Bool {
  known * 1000 >= @target.units * text.size
}

fn Model.needed(self, text: [Token]) -> Int {
  for level in 0..@lists.size {
    if @is_enough(@known(text, level), text) { return level }
  }

  unlisted
}

fn Model.class_knows(self, text: [Token], chosen: [Animal] = []) -> Int {
  @known(text, @class_level, @taught + chosen)
}

fn uses_of(animal: Animal, text: [Token]) -> Int { text.count(token => token.animal() == animal) }

fn Model.later(self, animal: Animal) -> Int {
  @later_texts.count(text => uses_of(animal, text) > 0)
}

fn Model.to_teach(self, text: [Token]) -> List<Animal> {
  var chosen = List<Animal>()
  while not @is_enough(@class_knows(text, chosen), text) {
    best = text
      .filter_map(token => token.animal())
      .filter(animal => @level(animal) > @class_level and not (@taught + chosen).has(animal))
      .min_by(animal => (-uses_of(animal, text), -@later(animal), @level(animal)))
    chosen.push(best else panic("a class that knows every word has reached any goal"))
  }

  chosen
}

fn Model.ranking_row(self, text: [Token]) -> Text {
  needed = @needed(text)
  level = min(needed, @lists.size - 1)
  vocabulary = Animal.all.count(animal => @level(animal) <= level)
  demand = if needed == unlisted {
    "beyond L{level} over {vocabulary}"
  } else {
    "L{level} {vocabulary}"
  }

  "{text.size} {demand} {share(@class_knows(text), text.size)} {@to_teach(text).size}"
}

fn Model.breakdown(self, text: [Token]) -> List<Text> {
  var lines: List<Text> = ["Level Families Words Share So far"]
  named = text.filter(token => token.animal() is none).map(token => token.written())
  names = Set.of(named).keys().sorted_by(name => -named.count(each => each == name))
  if not names.is_empty() {
    part = share(named.size, text.size)
    lines.push("names {names.size} {named.size} {part} {part}")
  }

  for level in 0..=unlisted {
    animals = text.filter_map(token => token.animal()).filter(animal => @level(animal) == level)
    if animals.is_empty() { continue }
    shares = "{share(animals.size, text.size)} {share(@known(text, level), text.size)}"
    lines.push("{label(level)} {Set.of(animals).size} {animals.size} {shares}")
  }

  if not names.is_empty() { lines.push("Likely names: {names.join(", ")}") }
  taught = Set.of(text.filter_map(token => token.animal()))
    .keys()
    .filter(animal => @level(animal) > @class_level and @taught.has(animal))
    .sorted_by(animal => (-uses_of(animal, text), @level(animal)))
  if not taught.is_empty() {
    lines.push("Already taught: {taught.map(animal => animal.name).join(", ")}")
  }

  lines
}

fn Model.short_list(self, text: [Token]) -> List<Text> {
  chosen = @to_teach(text)
  if chosen.is_empty() { return ["The class can read this now."] }
  later_header = if @is_course { " Later" } else { "" }
  var lines: List<Text> = ["Teach first Level Words Reaches{later_header} In the text"]
  for at, animal in chosen.first_items(@teach) {
    tokens = text.filter(token => token.animal() == animal)
    forms = Set.of(tokens.map(token => token.written())).keys().sorted().join(", ")
    reached = share(@class_knows(text, chosen[..=at]), text.size)
    later: Text = if @is_course { " {@later(animal)}" } else { "" }
    lines.push("{animal.name} {label(@level(animal))} {tokens.size} {reached}{later} {forms}")
  }

  if chosen.size > @teach {
    lines.push("It takes {chosen.size - @teach} more to reach the goal.")
  }

  lines
}

// All but the two lines of the heading.
fn Model.report(self, texts: [(Text, List<Token>)]) -> List<Text> {
  ranked = texts.sorted_by(((name, text)) => {
    (@needed(text), -(@class_knows(text) * 1000 / text.size), name[..])
  })

  if @is_course { return @course(texts, ranked.map(((name, _)) => name)) }
  var lines: List<Text> = ["Rank Text Words Level needed Vocabulary Class knows To teach"]
  for at, (name, text) in ranked { lines.push("{at + 1} {name} {@ranking_row(text)}") }
  for at, (name, text) in ranked {
    lines.push("{at + 1}. {name}")
    lines += @breakdown(text) + @short_list(text)
  }

  lines
}

fn Model.course(self, texts: [(Text, List<Token>)], by_rank: [Text]) -> List<Text> {
  var rows: List<Text> = [
    "Lesson Rank Text Words Level needed Vocabulary Class knows To teach Reaches",
  ]
  var sections = List<Text>(), now = copy self, reaching = 0
  for at, (name, text) in texts {
    now.later_texts = texts[at + 1..].map(((_, later)) => later)
    rank = by_rank.find(name) else panic("every text is ranked")
    row = "{at + 1} {rank + 1} {name} {now.ranking_row(text)}"
    sections += ["{at + 1}. {name}"] + now.breakdown(text) + now.short_list(text)
    chosen = now.to_teach(text)
    now.taught += chosen.first_items(@teach)
    rows.push("{row} {share(now.class_knows(text), text.size)}")
    if @is_enough(now.class_knows(text), text) { reaching += 1 }
  }

  rows.push("Families to teach: {now.taught.size - @taught.size}")
  rows.push("Texts that reach the goal: {reaching} of {texts.size}")
  rows + sections
}

fn without_layout(output: Str) -> List<Text> {
  output.lines().filter(line => not line.is_blank()).map(line => line.words().list().join(" "))
}

test "every file is ranked with the model's figures, or else is named" (
  lists: WordLists,
  first: (Animal, Tokens),
  others: Contents,
  class_level: ClassLevel,
  target: Percent,
  teach: Teach,
  is_course: Bool,
) with scenarios {
  scenarios.run(main.main, autostart: false, () => {
    var model = Model { lists, class_level: class_level % lists.size, target, teach, is_course }
    var options: Text = if is_course { " --course" } else { "" }
    for level, list in lists {
      write_file("lists/L{level}.txt", list.map(animal => animal.name).join("\n"))
    }

    var texts = List<(Text, List<Token>)>(), passed_over = List<Text>(), left_out = List<Text>()
    var tables = Map<Text, Text>()  // the path that each option names
    given = others.flat_map(content => if content is :names(animals) { animals } else { [] })
    for at, content in others + [Content.story(first.0, first.1)] {
      match content {
        :story(opening, rest) => {
          text: List<Token> = [Token.one(opening)] + rest
          write_file("texts/{at}.txt", text.map(token => token.in_story()).join(" ") + ".")
          names =
            given.filter(animal => model.level(animal) == unlisted and uses_of(animal, text) == 0)
          texts.push(("{at}.txt", without_idle_capitals(text, names)))
        }
        :wordless => {
          write_file("texts/{at}.txt", "1, 2, 3!")
          left_out.push("vocab-load: left out texts/{at}.txt: it has no words")
        }
        :not_utf8 => {
          write_file("texts/{at}.txt", [0x63, 0xe9])
          left_out.push("vocab-load: left out texts/{at}.txt: it isn't UTF-8 text")
        }
        :not_txt => {
          write_file("texts/{at}.doc", "cat")
          passed_over.push("vocab-load: passed over {at}.doc in texts: not a .txt file")
        }
        :hidden => write_file("texts/.{at}.txt", "cat")
        :taught(tokens) => {
          write_file("texts/{at}.txt", tokens.map(token => token.written()).join("\n"))
          model.taught += without_idle_capitals(tokens, []).filter_map(token => token.animal())
          options += " --taught texts/{at}.txt"
        }
        :names(animals) => {
          write_file("texts/{at}.txt", animals.map(animal => animal.name).join("\n"))
          options += " --names texts/{at}.txt"
        }
        :endings | :irregular => {
          (option, rows) = if content is :endings {
            ("--endings", "'s")
          } else {
            ("--irregular", "go: went")
          }

          if not tables.has(option) {
            tables[option] = "texts/{at}.txt"
            write_file("texts/{at}.txt", rows)
          }
        }
      }
    }

    options += tables.map((option, path) => " {option} {path}").join("")
    result =
      run_command("texts -l lists --class L{model.class_level} -c {target} -t {teach}{options}")
    expect without_layout(result.stderr) == passed_over + left_out
    expect result.exit_code == if left_out.is_empty() { 0 } else { 1 }
    expect without_layout(result.stdout)[2..] == model.report(texts)
  })
}
