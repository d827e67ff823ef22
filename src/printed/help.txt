usage: lasttricks [options]
Makes a card-play ending in which only one lead wins, and prints it with its solution.
  -n, --number N     which problem to make (default: one at random)
  -c, --cards N      cards in each hand, from 4 to 8 (5 by default)
  -t, --trumps NAME  the trumps, if the number is not to choose them (one of notrump, spades, hearts, diamonds, clubs)
  --hint             cross off a suit that the winning lead isn't in
  --variations       also answer the other defenses to the winning lead
  -o, --out FOLDER   also save the pictures in this folder, as SVG
  -h, --help
