// What Augusta holds against Vivienne.
part of history

fn jasmine() -> Grievance {
  Grievance {
    is_raw: true,
    jab: Line {
      words: words("she still overwaters %", "you still overwater %"),
      worst: "overwater",
      milder: "water",
    },
    overture: Line {
      words: words(
        "% looked well in her vulgar window last June",
        "% looked well in your vulgar window last June",
      ),
      worst: "vulgar",
      ending: tender("and I missed two buses looking", "and she missed two buses looking"),
    },
    retort: Line {
      words: words(
        "she would have looked after % like a gaoler",
        "you would have looked after % like a gaoler",
      ),
      worst: "gaoler",
      milder: "professional",
      ending: barbed("and even her cat moved next door", "and even your cat moved next door"),
    },
    guarded: Line {
      words: words(
        "% is managing without her beastly advice",
        "% is managing without your beastly advice",
      ),
      worst: "beastly",
      ending: tender("but I never know when to prune", "but she never knows when to prune"),
    },
    thaw: Line {
      words: words(
        "there is room for % in her poky porch, if she wants a turn",
        "there is room for % in your poky porch, if you want a turn",
      ),
      worst: "poky",
      ending: tender("and I could come on Tuesdays", "and she could come on Tuesdays"),
    },
    puzzled: Line {
      words: words(
        "only a lunatic would bring up % at a wedding",
        "only a lunatic would bring up % at a wedding",
      ),
      worst: "lunatic",
      milder: "sister",
      ending: tender("and I thought nobody else knew", "and she thought nobody else knew"),
    },
  }
}

fn morris() -> Grievance {
  Grievance {
    is_raw: false,
    jab: Line {
      words: words(
        "I still remember her criminal handling of %",
        "she still remembers your criminal handling of %",
      ),
      worst: "criminal",
      ending: barbed("and so does the harbourmaster", "and so does the harbourmaster"),
    },
    overture: Line {
      words: words(
        "I have never laughed as I did at her idiotic face when % went down",
        "she has never laughed as she did at your idiotic face when % went down",
      ),
      worst: "idiotic",
      ending: tender("and I would take the blame again", "and she would take the blame again"),
    },
    retort: Line {
      words: words(
        "she has always been such a tedious saint over %",
        "you have always been such a tedious saint over %",
      ),
      worst: "tedious",
      ending: barbed("and nobody asked her to lie", "and nobody asked you to lie"),
    },
    guarded: Line {
      words: words(
        "she has a morbid memory for things like %",
        "you have a morbid memory for things like %",
      ),
      worst: "morbid",
      milder: "good",
      ending: tender("but I did notice who got no supper", "but she did notice who got no supper"),
    },
    thaw: Line {
      words: words(
        "she was a sanctimonious brick about %",
        "you were a sanctimonious brick about %",
      ),
      worst: "sanctimonious",
      ending: tender(
        "and I ought to have said so at the time",
        "and she ought to have said so at the time",
      ),
    },
    puzzled: Line {
      words: words(
        "she is drunk if she thinks I ever went near %",
        "you are drunk if you think she ever went near %",
      ),
      worst: "drunk",
      milder: "mistaken",
      ending: barbed("and Father would be appalled", "and Father would be appalled"),
    },
  }
}

fn postcard() -> Grievance {
  Grievance {
    is_raw: true,
    jab: Line {
      words: words(
        "I still have all nine heartless words of %",
        "she still has all nine heartless words of %",
      ),
      worst: "heartless",
      ending: tender(
        "and it was a very long winter on my own",
        "and it was a very long winter on her own",
      ),
    },
    overture: Line {
      words: words(
        "Mother kept % by the bed, with her illiterate scrawl showing",
        "Mother kept % by the bed, with your illiterate scrawl showing",
      ),
      worst: "illiterate",
      ending: tender("and I read it out every night", "and she read it out every night"),
    },
    retort: Line {
      words: words(
        "% was more than her bossy bulletins deserved",
        "% was more than your bossy bulletins deserved",
      ),
      worst: "bossy",
      ending: barbed(
        "and she liked having Mother to herself",
        "and you liked having Mother to yourself",
      ),
    },
    guarded: Line {
      words: words("I expect no sermons from her for %", "she expects no sermons from you for %"),
      worst: "sermons",
      milder: "thanks",
      ending: tender(
        "but I did get as far as the station twice",
        "but she did get as far as the station twice",
      ),
    },
    thaw: Line {
      words: words(
        "she was loathsomely brave, and deserved better than %",
        "you were loathsomely brave, and deserved better than %",
      ),
      worst: "loathsomely",
      ending: tender(
        "and I was too frightened to come home",
        "and she was too frightened to come home",
      ),
    },
    puzzled: Line {
      words: words(
        "she has a filthy mind, and % was only a friend",
        "you have a filthy mind, and % was only a friend",
      ),
      worst: "filthy",
      milder: "lively",
      ending: tender(
        "and I am touched that she kept track",
        "and she is touched that you kept track",
      ),
    },
  }
}

fn trifle() -> Grievance {
  Grievance {
    is_raw: false,
    jab: Line {
      words: words("she is famous for stealing %", "you are famous for stealing %"),
      worst: "stealing",
      ending: barbed("and it has never once set", "and it has never once set"),
    },
    overture: Line {
      words: words(
        "I tried % her barbarous way, and it was rather good",
        "she tried % your barbarous way, and it was rather good",
      ),
      worst: "barbarous",
      ending: barbed(
        "though anything would be, with that much rum",
        "though anything would be, with that much rum",
      ),
    },
    retort: Line {
      words: words(
        "% was never the same after she got her stingy hands on it",
        "% was never the same after you got your stingy hands on it",
      ),
      worst: "stingy",
      ending: barbed(
        "and Father used to give his to the dog",
        "and Father used to give his to the dog",
      ),
    },
    guarded: Line {
      words: words(
        "% comes out well enough without her tyrannical supervision",
        "% comes out well enough without your tyrannical supervision",
      ),
      worst: "tyrannical",
      ending: tender("but it is a lot to eat by oneself", "but it is a lot to eat by oneself"),
    },
    thaw: Line {
      words: words(
        "nobody does % as well as she does, the old bat",
        "nobody does % as well as you do, you old bat",
      ),
      worst: "bat",
      milder: "dear",
      ending: tender(
        "and I only wanted to be good at something of hers",
        "and she only wanted to be good at something of yours",
      ),
    },
    puzzled: Line {
      words: words(
        "she is the last maniac I would trust with %",
        "you are the last maniac she would trust with %",
      ),
      worst: "maniac",
      milder: "person",
      ending: barbed("and I am moving my chair", "and she is moving her chair"),
    },
  }
}
