import ./endings
import ./fixtures { graded, profiled }

fn usages(text: Str, lexicon: Lexicon) -> List<Usage> { profiled(text, lexicon).usages }

fn last_tags(text: Str, lexicon: Lexicon) -> List<Tag> {
  tags(usages(text, lexicon).last() else panic("each text has a word"), lexicon)
}

// Compares the last family or name of each text.
fn share_a_tag(first: Str, second: Str, lexicon: Lexicon) -> Bool {
  Set.of(last_tags(first, lexicon)).has_any(Set.of(last_tags(second, lexicon)))
}

fn would_teach(first: Str, second: Str) -> Bool {
  share_a_tag(first, second, graded(["give; corn; mark", "corner; give up"]))
}

test would_teach {
  "corners", "cornered"    => true
  "corn", "corner"         => false
  "gave up", "giving up"   => true
  "gave up", "give"        => false
  "wandered", "wandering"  => true
  "swam", "swimming"       => true
  "pining", "pinning"      => false
  "leaf", "leaves"         => true
  "leaf", "leave"          => false
  "leaf", "leave, leaves"  => true
  "mark", "give Mark"      => false
  "give Anna", "give Anna" => false
}

const spellings: List<Text> = [
  "leaf", "leave", "leaves", "leaving", "left", "wombat", "wombats", "wombat's", "wombats's",
  "pin", "pine", "pined", "pinned", "pining", "swim", "swam", "swam's", "good", "well", "better",
  "best", "cat", "cats", "cat's", "cat'll", "child", "children", "children's", "e-mail", "e-mails",
]

test "two words share a tag just if they're one family when they're alone in a text" {
  var lexicon = graded([each("cat; child", "leave; pin; good")])
  if each(true, false) { lexicon.endings = endings.read(each("s\ned\ned -> e", "")) }
  for first in spellings {
    for second in spellings {
      expect share_a_tag(first, second, lexicon) == (usages("{first}, {second}", lexicon).size == 1)
    }
  }
}
