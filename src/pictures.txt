bell
    .-o-.
    |   |
   /     \
  '---o---'

boat
     |\
     | \
  ___|__\__
 ~\_______/~

bull
 (__)
 (oo)-----.
  \/|     |\
    ||---||

bush

   .o@@@o.
  @@o@@@o@@
  '@@\|/@@'

cart
   _______
  |_|_|_|_|__
  |_______|
   (+) (+)

cat
   /\_/\
  ( o.o )  )
   > ^ <  (
  (_|_|_)_)

cave
    _.-._
  .'  _  '.
 /   /#\   \
/___|###|___\

church
   +
  /_\______
  |o|______\
  |_|_n_n_n|

crow
    __
  <(o \__
    \_###\=
     _|_|

dog
   __
 o'')}____//
  '_/      )
  (_(_/-(_/

duck
    __
  =(o )___,
   ( .__> /
  ~~'----'~~

fort
 n_n_n n_n_n
 | o |_| o |
 |    _    |
 |___|#|___|

gate
  o       o
  |=======|
  |==\=/==|
  |==/=\==|

goat
  ))
 (oo)_____/
  V |     |
    ||---||

hen
    MM
  <(o )  /|
   (  \_/ )
    '-,,-'

hill
     /\
    /^^\/\
   /    \ \
  /      \ \

horse
   ,^^
  /o \\____
 (_/\      )\
     ||--||

hut
    _____
   ///^\\\
  ///___\\\
   |_|#|_|

lake

  .-------.
 ( ~  ~  ~ )
  '-.___.-'

log

   ____\/__
  (@)_-__-_)
 (@)__-__-_)

pig
  ^..^____
 ( oo )   )9
  '--'    )
    WW--WW

rock
     ___
   _/ . \_
  / .   . \
 |_________|

shark
      /|
  ___/ |__ /|
 <o )))   < |
  'vv-\|-' \|

sheep
    .@@@@@.
 (oo)@@@@@@@
  \/'@@@@@'
     ||  ||

stream
      ) ~ )
    / ~  /
   ( ~ ~ (
    \ ~ ~ \

tent
      |>
     /^\
    / | \
  _/_/#\_\_

toad
    @...@
   (-----)
  ( >___< )
  ^^ ~~~ ^^

tree
      ^
     /^\
    //^\\
   ///|\\\

well
   /^^^^^\
   |--+--|7
   |__U__|
   |_|_|_|
