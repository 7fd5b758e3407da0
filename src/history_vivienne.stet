// What Vivienne holds against Augusta.
part of history

fn piano() -> Grievance {
  Grievance {
    is_raw: true,
    jab: Line {
      words: words(
        "I hope she enjoyed her grubby profit on %",
        "she hopes you enjoyed your grubby profit on %",
      ),
      worst: "grubby",
      ending: tender(
        "and I still know my half of the duet",
        "and she still knows her half of the duet",
      ),
    },
    overture: Line {
      words: words("I miss her plodding way with %", "she misses your plodding way with %"),
      worst: "plodding",
      ending: tender(
        "and nobody else could keep me in time",
        "and nobody else could keep her in time",
      ),
    },
    retort: Line {
      words: words(
        "% is well out of reach of her sticky fingers",
        "% is well out of reach of your sticky fingers",
      ),
      worst: "sticky",
      ending: barbed(
        "and the neighbours wrote to thank me",
        "and the neighbours wrote to thank her",
      ),
    },
    guarded: Line {
      words: words(
        "% is not as simple a matter as her tiny mind supposes",
        "% is not as simple a matter as your tiny mind supposes",
      ),
      worst: "tiny",
      ending: barbed("and somebody had to be practical", "and somebody had to be practical"),
    },
    thaw: Line {
      words: words(
        "I sometimes visit % at that sordid little pub",
        "she sometimes visits % at that sordid little pub",
      ),
      worst: "sordid",
      ending: tender("and I kept the stool", "and she kept the stool"),
    },
    puzzled: Line {
      words: words(
        "she has a deranged memory if she thinks I had any dealings with %",
        "you have a deranged memory if you think she had any dealings with %",
      ),
      worst: "deranged",
      milder: "remarkable",
      ending: tender(
        "and I hope she is getting enough sleep",
        "and she hopes you are getting enough sleep",
      ),
    },
  }
}

fn sailor() -> Grievance {
  Grievance {
    is_raw: true,
    jab: Line {
      words: words(
        "I have not forgotten her poisonous little chat with %",
        "she has not forgotten your poisonous little chat with %",
      ),
      worst: "poisonous",
      ending: barbed(
        "and nobody ever came to the door for her",
        "and nobody ever came to the door for you",
      ),
    },
    overture: Line {
      words: words(
        "she may have been revoltingly right about %",
        "you may have been revoltingly right about %",
      ),
      worst: "revoltingly",
      ending: tender(
        "and I know who sat up with me afterwards",
        "and she knows who sat up with her afterwards",
      ),
    },
    retort: Line {
      words: words(
        "% was too much for a silly girl like her",
        "% was too much for a silly girl like you",
      ),
      worst: "silly",
      milder: "young",
      ending: tender(
        "and I couldn't bear to mention his wife",
        "and she couldn't bear to mention his wife",
      ),
    },
    guarded: Line {
      words: words(
        "I had my reasons about %, whatever her overheated imagination says",
        "she had her reasons about %, whatever your overheated imagination says",
      ),
      worst: "overheated",
      ending: barbed("and he had very small eyes", "and he had very small eyes"),
    },
    thaw: Line {
      words: words(
        "% was not good enough for her, ninny though she was",
        "% was not good enough for you, ninny though you were",
      ),
      worst: "ninny",
      milder: "young",
      ending: tender("and nobody ever has been", "and nobody ever has been"),
    },
    puzzled: Line {
      words: words(
        "she is raving, and % only ever did my hems",
        "you are raving, and % only ever did her hems",
      ),
      worst: "raving",
      milder: "misinformed",
      ending: barbed("and hers could do with it", "and yours could do with it"),
    },
  }
}

fn matinee() -> Grievance {
  Grievance {
    is_raw: false,
    jab: Line {
      words: words(
        "I did notice her cowardly exit from %",
        "she did notice your cowardly exit from %",
      ),
      worst: "cowardly",
      ending: tender(
        "and I played the whole second act to her coat",
        "and she played the whole second act to your coat",
      ),
    },
    overture: Line {
      words: words(
        "it was something that she dragged her dreary self to % at all",
        "it was something that you dragged your dreary self to % at all",
      ),
      worst: "dreary",
      milder: "dear",
      ending: tender(
        "and hers was the only face I looked for",
        "and yours was the only face she looked for",
      ),
    },
    retort: Line {
      words: words(
        "I could hear her bellowing in % perfectly well from the street",
        "she could hear your bellowing in % perfectly well from the street",
      ),
      worst: "bellowing",
      milder: "voice",
      ending: barbed("and the maid was better", "and the maid was better"),
    },
    guarded: Line {
      words: words(
        "I saw quite enough of her capering in % to form a view",
        "she saw quite enough of your capering in % to form a view",
      ),
      worst: "capering",
      milder: "work",
      ending: tender("and I have still got the programme", "and she has still got the programme"),
    },
    thaw: Line {
      words: words("she was disgustingly good in %", "you were disgustingly good in %"),
      worst: "disgustingly",
      ending: tender(
        "and I only left because I couldn't stop crying",
        "and she only left because she couldn't stop crying",
      ),
    },
    puzzled: Line {
      words: words(
        "I cannot think why she is blithering about %",
        "she cannot think why you are blithering about %",
      ),
      worst: "blithering",
      milder: "asking",
      ending: tender(
        "unless she means that nice day at the zoo",
        "unless you mean that nice day at the zoo",
      ),
    },
  }
}

fn locket() -> Grievance {
  Grievance {
    is_raw: false,
    jab: Line {
      words: words(
        "% looks very striking on her scraggy neck",
        "% looks very striking on your scraggy neck",
      ),
      worst: "scraggy",
      ending: barbed(
        "and it was clever of her to visit so often at the end",
        "and it was clever of you to visit so often at the end",
      ),
    },
    overture: Line {
      words: words("% does suit her, in a funereal way", "% does suit you, in a funereal way"),
      worst: "funereal",
      milder: "quiet",
      ending: barbed(
        "though it would have suited me better",
        "though it would have suited her better",
      ),
    },
    retort: Line {
      words: words(
        "she would have pawned % within the week",
        "you would have pawned % within the week",
      ),
      worst: "pawned",
      milder: "polished",
      ending: barbed("and Granny said so too", "and Granny said so too"),
    },
    guarded: Line {
      words: words("% is safe from her magpie attentions", "% is safe from your magpie attentions"),
      worst: "magpie",
      milder: "kind",
      ending: tender(
        "and she might ask whose picture is in it",
        "and you might ask whose picture is in it",
      ),
    },
    thaw: Line {
      words: words(
        "she may borrow % for her gaudy evenings out",
        "you may borrow % for your gaudy evenings out",
      ),
      worst: "gaudy",
      ending: tender(
        "and she will find herself inside, aged four",
        "and you will find yourself inside, aged four",
      ),
    },
    puzzled: Line {
      words: words(
        "she is cracked, and Granny had no more to do with % than I had",
        "you are cracked, and Granny had no more to do with % than she had",
      ),
      worst: "cracked",
      milder: "tired",
      ending: tender(
        "though the old lady would have loved a go",
        "though the old lady would have loved a go",
      ),
    },
  }
}
