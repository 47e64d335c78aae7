// Lists for a host to start from, if they'd rather not type their own.

pub data SampleList { key name: Text, meanings: List<Text> }

pub const sample_lists: List<SampleList> = [
  SampleList {
    name: "At home",
    meanings: [
      "a wet sock", "good morning", "the last biscuit", "burnt toast", "a spare key",
      "to oversleep", "the good scissors", "leftovers", "a houseplant", "bath time",
      "the neighbor's cat", "a nap", "an odd noise", "to do the dishes", "a cup of tea",
      "the remote", "dust", "your turn",
    ],
  },
  SampleList {
    name: "Abroad",
    meanings: [
      "lost luggage", "the bill, please", "a sunburn", "the wrong train", "a postcard", "too spicy",
      "a window seat", "how much?", "a small goat", "to haggle", "the museum is closed", "cheers!",
      "a mosquito", "straight ahead", "a sea view", "my passport", "seasick", "a souvenir",
    ],
  },
  SampleList {
    name: "At work",
    meanings: [
      "a quick question", "you're on mute", "a paper jam", "Friday", "someone else's mug",
      "a raise", "to reply to all", "free cake", "the deadline", "a long lunch", "the boss",
      "small talk", "a stapler", "out of office", "to look busy", "a fire drill", "kind regards",
      "overtime",
    ],
  },
]
