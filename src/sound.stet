// The sounds of speech, and what is left of them with a stick in the mouth.

// A group of sounds that come out alike. Each is named for the noise that they all make.
pub type Blur = g | sh | m | w | i | e | u | oo

pub table Sound | blur: Blur {
  p             | :g
  b             | :g
  t             | :g
  d             | :g
  k             | :g
  g             | :g
  f             | :sh
  v             | :sh
  s             | :sh
  z             | :sh
  sh            | :sh
  ch            | :sh
  j             | :sh
  h             | :sh
  m             | :m
  n             | :m
  ng            | :m
  l             | :w
  r             | :w
  w             | :w
  y             | :w
  i             | :i   // ship
  ee            | :i   // sheep
  eye           | :i   // pine
  a             | :e   // cat
  e             | :e   // hen
  ay            | :e   // gate
  o             | :u   // dog
  u             | :u   // duck
  ah            | :u   // cart
  aw            | :u   // fort
  oo            | :oo  // pool
  uu            | :oo  // bull
  oh            | :oo  // boat
  ow            | :oo  // hound
}

// One sound as it reaches the geese. A blurred one doesn't remember which sound it was.
pub type Noise = blurred(Blur) | clear(Sound)

pub fn Noise.could_be(self, sound: Sound) -> Bool {
  match self {
    :blurred(blur) => blur == sound.blur
    :clear(heard) => heard == sound
  }
}

// A clear sound is written in capitals.
pub fn Noise.spelling(self) -> Text {
  match self {
    :blurred(blur) => blur.name
    :clear(sound) => sound.name.upper_ascii()
  }
}

expect Noise.blurred(:g).could_be(:b) and not Noise.blurred(:g).could_be(:m)
expect Noise.clear(:b).could_be(:b) and not Noise.clear(:b).could_be(:g)
