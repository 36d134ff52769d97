// The built-in vocabulary. With a stick in his mouth, the turtle only manages words of one
// syllable.
import ./sound { Sound }

pub table Word | sounds: [Sound] {
  beam         | [:b, :ee, :m]
  bell         | [:b, :e, :l]
  bird         | [:b, :u, :r, :d]
  blond        | [:b, :l, :o, :n, :d]
  blue         | [:b, :l, :oo]
  boat         | [:b, :oh, :t]
  bright       | [:b, :r, :eye, :t]
  brook        | [:b, :r, :uu, :k]
  brown        | [:b, :r, :ow, :n]
  buck         | [:b, :u, :k]
  bull         | [:b, :uu, :l]
  bush         | [:b, :uu, :sh]
  calf         | [:k, :a, :f]
  calm         | [:k, :ah, :m]
  camp         | [:k, :a, :m, :p]
  cart         | [:k, :ah, :r, :t]
  cat          | [:k, :a, :t]
  cave         | [:k, :ay, :v]
  chick        | [:ch, :i, :k]
  chill        | [:ch, :i, :l]
  chime        | [:ch, :eye, :m]
  church       | [:ch, :u, :r, :ch]
  coach        | [:k, :oh, :ch]
  cold         | [:k, :oh, :l, :d]
  colt         | [:k, :oh, :l, :t]
  crag         | [:k, :r, :a, :g]
  cream        | [:k, :r, :ee, :m]
  creek        | [:k, :r, :ee, :k]
  crow         | [:k, :r, :oh]
  damp         | [:d, :a, :m, :p]
  den          | [:d, :e, :n]
  dog          | [:d, :o, :g]
  door         | [:d, :aw, :r]
  drake        | [:d, :r, :ay, :k]
  dry          | [:d, :r, :eye]
  duck         | [:d, :u, :k]
  ewe          | [:y, :oo]
  fin          | [:f, :i, :n]
  fir          | [:f, :u, :r]
  fish         | [:f, :i, :sh]
  foal         | [:f, :oh, :l]
  fort         | [:f, :aw, :r, :t]
  foul         | [:f, :ow, :l]
  fowl         | [:f, :ow, :l]
  frog         | [:f, :r, :o, :g]
  gate         | [:g, :ay, :t]
  goat         | [:g, :oh, :t]
  gold         | [:g, :oh, :l, :d]
  gong         | [:g, :o, :ng]
  gray         | [:g, :r, :ay]
  green        | [:g, :r, :ee, :n]
  hatch        | [:h, :a, :ch]
  hedge        | [:h, :e, :j]
  hen          | [:h, :e, :n]
  hill         | [:h, :i, :l]
  hog          | [:h, :o, :g]
  horse        | [:h, :aw, :r, :s]
  hot          | [:h, :o, :t]
  hound        | [:h, :ow, :n, :d]
  hut          | [:h, :u, :t]
  jade         | [:j, :ay, :d]
  keep         | [:k, :ee, :p]
  kid          | [:k, :i, :d]
  kirk         | [:k, :u, :r, :k]
  lair         | [:l, :e, :r]
  lake         | [:l, :ay, :k]
  lit          | [:l, :i, :t]
  lodge        | [:l, :o, :j]
  log          | [:l, :o, :g]
  loud         | [:l, :ow, :d]
  mutt         | [:m, :u, :t]
  peak         | [:p, :ee, :k]
  pig          | [:p, :i, :g]
  pine         | [:p, :eye, :n]
  pit          | [:p, :i, :t]
  pond         | [:p, :o, :n, :d]
  pool         | [:p, :oo, :l]
  punt         | [:p, :u, :n, :t]
  puss         | [:p, :uu, :s]
  ram          | [:r, :a, :m]
  rank         | [:r, :a, :ng, :k]
  red          | [:r, :e, :d]
  rock         | [:r, :o, :k]
  rook         | [:r, :uu, :k]
  rose         | [:r, :oh, :z]
  shark        | [:sh, :ah, :r, :k]
  shed         | [:sh, :e, :d]
  sheep        | [:sh, :ee, :p]
  ship         | [:sh, :i, :p]
  shrill       | [:sh, :r, :i, :l]
  shrine       | [:sh, :r, :eye, :n]
  shrub        | [:sh, :r, :u, :b]
  slab         | [:s, :l, :a, :b]
  slate        | [:s, :l, :ay, :t]
  spring       | [:s, :p, :r, :i, :ng]
  steer        | [:s, :t, :ee, :r]
  still        | [:s, :t, :i, :l]
  stone        | [:s, :t, :oh, :n]
  stream       | [:s, :t, :r, :ee, :m]
  swine        | [:s, :w, :eye, :n]
  tan          | [:t, :a, :n]
  teal         | [:t, :ee, :l]
  tent         | [:t, :e, :n, :t]
  toad         | [:t, :oh, :d]
  tom          | [:t, :o, :m]
  tree         | [:t, :r, :ee]
  trunk        | [:t, :r, :u, :ng, :k]
  van          | [:v, :a, :n]
  well         | [:w, :e, :l]
  wet          | [:w, :e, :t]
  white        | [:w, :eye, :t]
}
