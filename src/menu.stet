// The courses of the dinner. One remark and its reply are passed during each.

// `morsel` is the part of it that Cousin Barnaby has his eye on.
pub table Course | morsel: Str {
  soup           | "bread roll"
  fish           | "potatoes"
  roast          | "stuffing"
  cheese         | "fig"
  cake           | "marzipan"
}

// What the kitchen might send up. Each dish comes with the course's morsel.
pub fn Course.dishes(self) -> List<Str> {
  match self {
    :soup => [
      "It was chilled sorrel, and so was the company.",
      "It was a consomme so clear that one could read the pattern of the plate through it.",
      "It was watercress, with a swirl of cream meant to be your initials.",
    ]
    :fish => [
      "We had trout with almonds, each trout wearing the family expression.",
      "We had poached salmon, in a full suit of cucumber scales.",
      "We had sole, rolled up tight, with a grape on it.",
    ]
    :roast => [
      "There was duck with cherries, and the sharper knives were given out.",
      "There was saddle of lamb, carved by a boy who had had it described to him.",
      "There was guinea fowl, which is chicken with a grievance.",
    ]
    :cheese => [
      "The Stilton came round, older than the groom and more forthcoming.",
      "The Brie had been waiting since noon, and was making for the door.",
      "There were five cheeses, each with a little flag, like a peace conference.",
    ]
    :cake => [
      "We were served the bottom tier, the one that had been holding everything up.",
      "Your cake was cut without you, by the head waiter, with the wrong sword.",
      "The cake was fruit, and had been fed brandy since Easter, like several of the guests.",
    ]
  }
}
