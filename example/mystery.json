{
  "title": "The Vanishing of the Golden Marrow",
  "premise": "On the night before the village show, Lady Pomfret's prize marrow vanished from her locked greenhouse. Nobody leaves the manor until it's found.",
  "culprit": "vicar",
  "solution": "vicar-did-it",
  "roles": [
    {
      "id": "lady",
      "name": "Lady Pomfret",
      "essential": true,
      "description": "Eleven times champion, and a poor loser. Wear your largest hat.",
      "secret": "You have never grown a vegetable in your life. The gardener does it all."
    },
    {
      "id": "vicar",
      "name": "Reverend Plum",
      "essential": true,
      "description": "The gentle judge of the show, who rings the church bells himself.",
      "secret": "You took the marrow. It was the only way to keep the rain out of the organ, and it fits the hole in the roof perfectly."
    },
    {
      "id": "gardener",
      "name": "Old Trowel",
      "essential": true,
      "description": "The gardener, who prefers plants to people and says so.",
      "secret": "You sing to the marrow every night. Its name is Gerald."
    },
    {
      "id": "cook",
      "name": "Mrs. Crumble",
      "description": "The cook, who hears everything through the serving hatch.",
      "secret": "You looked up a recipe for stuffed marrow last week, and you're terrified that it'll come out."
    },
    {
      "id": "nephew",
      "name": "Bertie Pomfret",
      "description": "Her ladyship's nephew, who is between careers.",
      "secret": "You've bet your whole allowance on the neighbor's pumpkin."
    },
    {
      "id": "constable",
      "name": "Constable Dibble",
      "description": "The village police force. Bring a notebook.",
      "secret": "You spent most of last night's patrol asleep in the bus shelter."
    }
  ],
  "clues": [
    {
      "id": "lullaby",
      "stage": 1,
      "text": "Old Trowel was singing to the marrow until ten to nine.",
      "known_by": ["gardener", "cook"]
    },
    {
      "id": "empty-bed",
      "stage": 1,
      "text": "At a quarter past nine, the marrow's bed was empty.",
      "known_by": ["constable", "lady"]
    },
    {
      "id": "unbroken-lock",
      "stage": 1,
      "text": "The greenhouse lock wasn't forced, and no pane is broken.",
      "known_by": ["constable", "gardener"]
    },
    {
      "id": "large-pot",
      "stage": 1,
      "text": "The largest pot in the kitchen was scrubbed at midnight.",
      "known_by": ["vicar", "nephew"]
    },
    {
      "id": "spare-key",
      "stage": 2,
      "text": "Apart from Trowel's, the only greenhouse key was lent to the judge of the show.",
      "known_by": ["lady", "cook"]
    },
    {
      "id": "card-game",
      "stage": 2,
      "text": "From nine until ten, Trowel was losing at cards in the kitchen, with his key as the stake.",
      "known_by": ["cook", "nephew"]
    },
    {
      "id": "silent-bells",
      "stage": 2,
      "text": "For the first time in thirty years, the church bells didn't ring at nine.",
      "known_by": ["nephew", "constable", "lady"]
    },
    {
      "id": "wheel-track",
      "stage": 2,
      "text": "A deep wheelbarrow track runs from the greenhouse to the vestry door.",
      "known_by": ["constable"]
    }
  ],
  "deductions": [
    {
      "id": "taken-at-nine",
      "text": "The marrow was taken at about nine o'clock.",
      "from": [["lullaby", "empty-bed"]]
    },
    {
      "id": "judges-key",
      "text": "The thief used the judge's key.",
      "from": [["unbroken-lock", "spare-key", "card-game", "taken-at-nine"]]
    },
    {
      "id": "vicar-was-out",
      "text": "The Reverend wasn't in the belfry, where he says he was.",
      "from": [["silent-bells", "taken-at-nine"], ["wheel-track"]]
    },
    {
      "id": "vicar-did-it",
      "text": "Reverend Plum took the marrow.",
      "from": [["judges-key", "vicar-was-out"]]
    }
  ]
}
