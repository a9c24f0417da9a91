// A scene, and the state that it needs each actor and set to be in.
import json { Json }
import time { Date }
import ./units { Minutes, Name }

pub type Number = Int where it >= 1

// Tells apart the scenes that were added between two numbers, as in 12A.
pub type Letter = Text where it.size <= 1 and it.bytes.all(byte => byte is 'A'..='Z')

// Written as 3-12A, for scene 12A of episode 3. Ids sort in story order.
pub data SceneId { episode: Number, number: Number, letter: Letter = "" }

pub SceneId is Ordered

pub SceneId is FromText {
  fn read(text: Str) -> SceneId? {
    (episode, rest) = text.cut('-')
    (number, letter) = try read_number_and_letter(try rest)
    SceneId { episode: try Number.of(try episode.to_int()), number, letter }
  }
}

// Reads the 12A of 3-12A.
pub fn read_number_and_letter(text: Str) -> (Number, Letter)? {
  scene = text.upper_ascii()
  digits = scene.skip(0, ascii_set("0123456789"))
  (try Number.of(try scene[..digits].to_int()), try Letter.of(scene[digits..]))
}

pub spec fn spelling(id: SceneId) -> [u8] {
  signed_decimal(id.episode) + "-" + signed_decimal(id.number) + id.letter
}

pub SceneId is Shown {
  fn text(self) -> Text { "{@episode}-{@number}{@letter}" }
}

// A subject's state as the scene opens and as it closes. They differ if it changes on camera.
pub data Tag { opens: Name, closes: Name }

pub Tag is Json

pub Tag is Shown {
  fn text(self) -> Text {
    if @opens == @closes { @opens } else { "{@opens} → {@closes}" }
  }
}

pub fn Tag.shows(self, state: Str) -> Bool { @opens == state or @closes == state }

pub data Scene {
  id: SceneId,
  title: Name,
  location: Name,
  minutes: Minutes,
  // The key is a subject's name.
  tags: Map<Text, Tag> = Map(),
  // This is none while the scene is unscheduled.
  day: Date? = none,
}

// Only the tag's key has changed. This says nothing of the tags of a scene that had both names, as
// a plan with two subjects of one name is refused.
pub spec fn has_subject_renamed(before: Scene, after: Scene, was: Str, name: Str) -> Bool {
  opaque

  identical(after, Scene { ..before, tags: after.tags })
    and if name == was or not before.tags.has(name) {
      every key: Text {
        after.tags.get(key)
          == if key == name {
            before.tags.get(was)
          } else if key == was {
            none
          } else {
            before.tags.get(key)
          }
      }
    }
}

pub fn Scene.rename_subject(edit self, was: Name, name: Name) {
  claim has_subject_renamed(old self, self, was, name)

  @tags = Map.of_pairs(@tags.map((key, tag) => (if key == was { name } else { key }, tag)))
}

// Only this subject's tag has changed, and only where it named that state.
pub spec fn has_state_renamed(
  before: Scene,
  after: Scene,
  subject: Str,
  was: Str,
  name: Str,
) -> Bool {
  opaque

  identical(after, Scene { ..before, tags: after.tags })
    and every key: Text {
      key == subject or after.tags.get(key) == before.tags.get(key)
    }
    and if before.tags.get(subject) is some(had) {
      after.tags.get(subject) is some(tag)
        and tag.opens == (if had.opens == was { name } else { had.opens })
        and tag.closes == (if had.closes == was { name } else { had.closes })
    } else {
      not after.tags.has(subject)
    }
}

pub fn Scene.rename_state(edit self, subject: Str, was: Name, name: Name) {
  claim has_state_renamed(old self, self, subject, was, name)

  edit tag = @tags.get(subject) else return
  if tag.opens == was { tag.opens = name }
  if tag.closes == was { tag.closes = name }
}

expect SceneId.read("3-12a") == SceneId { episode: 3, number: 12, letter: "A" }
expect SceneId.read(each("", "3", "3-", "0-1", "1-0", "1-A", "1-2AB", "1-2가", "1--2")) is none
expect SceneId { episode: 1, number: 9, letter: "A" } < SceneId { episode: 1, number: 10 }

test "an id reads back as it's written" (id: SceneId) { expect SceneId.read("{id}") == id }
