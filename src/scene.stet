// A scene, and the state that it needs each actor and set to be in.
import json { Json }
import time { Date }
import ./units { Minutes, Name }

pub type Number = Int where it >= 1

// Tells apart the scenes that were added between two numbers, as in 12A.
pub type Letter = Text where it.size <= 1 and it.bytes.all(byte => byte is 'A'..='Z')

// Written as 3-12A, for scene 12A of episode 3. Ids sort in story order.
pub data SceneId { episode: Number, number: Number, letter: Letter = "" }

pub SceneId is Ordered

pub SceneId is FromText {
  fn read(text: Str) -> SceneId? {
    (episode, rest) = text.cut('-')
    scene = (try rest).upper_ascii()
    digits = scene.skip(0, ascii_set("0123456789"))
    SceneId {
      episode: try Number.of(try episode.to_int()),
      number: try Number.of(try scene[..digits].to_int()),
      letter: try Letter.of(scene[digits..]),
    }
  }
}

pub SceneId is Shown {
  fn text(self) -> Text { "{@episode}-{@number}{@letter}" }
}

// A subject's state as the scene opens and as it closes. They differ if it changes on camera.
pub data Tag { opens: Name, closes: Name }

pub Tag is Json

pub Tag is Shown {
  fn text(self) -> Text {
    if @opens == @closes { @opens } else { "{@opens} → {@closes}" }
  }
}

pub fn Tag.shows(self, state: Str) -> Bool { @opens == state or @closes == state }

pub data Scene {
  id: SceneId,
  title: Name,
  location: Name,
  minutes: Minutes,
  // The key is a subject's name.
  tags: Map<Text, Tag> = Map(),
  // This is none while the scene is unscheduled.
  day: Date? = none,
}

expect SceneId.read("3-12a") == SceneId { episode: 3, number: 12, letter: "A" }
expect SceneId.read(each("", "3", "3-", "0-1", "1-0", "1-A", "1-2AB", "1-2가", "1--2")) is none
expect SceneId { episode: 1, number: 9, letter: "A" } < SceneId { episode: 1, number: 10 }

test "an id reads back as it's written" (id: SceneId) { expect SceneId.read("{id}") == id }
