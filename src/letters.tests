// Whole letters to real brides, as the owner wrote them out.
import server/scenarios { CommandResult, run_command, write_file }
import ./tool { with_tool }

fn expect_letter(command: Str, family: Str, letter: Str) {
  with_tool(() => {
    write_file("ours.txt", family)
    expect run_command(command) == CommandResult { stdout: "{letter}\n" }
  })
}

test "a family of six, seated by name in any case" with scenarios {
  command = "--seed 37 --family ours.txt margaret Edith ZOË sam --picture table.svg"
  family = """
    # Comments and blank lines are skipped.
    nell: Priya
    hester: Joan
    augusta: Margaret, Peggy
    vivienne: Zoë
    otto: Grandma Edith, she
    pip: little Sam, he, is nine, and misses nothing
    """
  letter = """
    Dearest Priya,

    You spent the whole of your own wedding dinner stuck in the lift with your
    husband, and so you missed Table Nine. I was at Table Ten, behind a fern,
    and missed nothing. As you know, your Aunt Margaret and your Aunt Zoë have
    not exchanged a word in eleven years. This has never stopped either of them
    from having a great deal to say to the other.

    Zoë had caught a little of the confetti and two glasses of champagne, and
    was disposed to love somebody. Margaret arrived in navy, like the
    headmistress she was, having found two misprints in the order of service.

    On the window side, going from Margaret to Zoë, sat

        Grandma Edith, who has never reached the end of a sentence.

    On the band side, going from Zoë to Margaret, sat

        little Sam, who is nine, and misses nothing.

    I give each message as it stood when it left each mouth, so that you'll know
    whom to thank.


                                      THE SOUP

    It was a consomme so clear that one could read the pattern of the plate
    through it. Zoë leaned towards Sam, blinking rather fast. "Tell her I hope
    she enjoyed her grubby profit on the old piano, and I still know my half of
    the duet."

    (They learned duets on that piano, Margaret at the bottom, counting, and Zoë
    at the top, not. When the house was cleared Margaret sold it, and Zoë found
    out by hearing it through the wall of a public house.)

        Sam was asked to say just that and nothing else.
            "She says she hopes you enjoyed your grubby profit on the old piano,
            and she still knows her half of the duet. And she's nearly crying."

    Margaret took off her spectacles and cleaned them, though they were clean.
    She turned to Sam, with one corner of her mouth misbehaving. "Tell her I
    sometimes visit the old piano at that sordid little pub, and I kept the
    stool."

        Sam stood on his chair for a good look at the sender.
            "She says she sometimes visits the old piano at that sordid little
            pub, and she kept the stool. And she smiled by accident."

    Zoë put a hand to her heart, and for once didn't check who was watching.

    The band struck up a foxtrot. Sam went off to slide on his knees. There was
    nobody left on the band side.


                                      THE FISH

    We had sole, rolled up tight, with a grape on it. Margaret addressed Edith,
    with her chin not quite under control. "Tell her she still overwaters
    Mother's jasmine."

    (Zoë carried the jasmine out of your grandmother's porch on the day of the
    funeral, while Margaret was seeing to the sandwiches. It stands in her front
    window, which Margaret has no reason to walk past, and does.)

        Edith began it three times and settled for the general idea.
            "She asked about Mother's jasmine."

    Zoë raised one eyebrow, and kept the other in reserve. She spoke to Edith,
    after a glance through the flowers. "Tell her Mother's jasmine is managing
    without her beastly advice, but I never know when to prune."

        Edith got as far as the comma, and felt she had done enough.
            "She says Mother's jasmine is managing without your beastly advice."

    Margaret breathed in through her nose for some time.

    Then came a tango. Edith got up, forgot why, and was danced away by a
    bridesmaid. There was nobody left on the window side.

    Having run out of relations so early, they ate the rest of the dinner in
    silence.


                                     THE COFFEE

    And so there was nothing between them but empty chairs, with napkins on
    them. "Kindly tell my sister," Zoë began, and turned to the seat beside her,
    and the one beyond that. Then there was nowhere else to look.

    Zoë said it herself, and it came out rusty. "I can't play my half by itself,
    Peggy. It's all twiddles and rests. I just sit there, counting you."

    Margaret opened her mouth, and couldn't. But she took the icing off her
    cake, which Zoë has always liked and she never has, and put it on a saucer,
    and gave it a very small push.

    "I can reach," said Zoë. It isn't peace, Priya, but it has been eaten.

    Your loving godmother,
    Joan

    P.S. Send some cake to little Sam, who did the most good.

    P.P.S. I have tried it on the back of my menu, and no two people changing
    places would have done it.


    To have this evening again:
    kindly --seed 37 --family ours.txt margaret edith zoë sam
    """
  expect_letter(command, family, letter)
}

test "a real Pip plays otto while a real Otto plays pip, and the aunts trade names" with scenarios {
  command = "--seed 102 --family ours.txt vivienne pip otto augusta --swap pip otto"
  family = "pip: Otto, he\notto: Uncle Pip, he\n\n  vivienne :  Augusta  \naugusta: Vivienne\n"
  letter = """
    Dearest Nell,

    You spent the whole of your own wedding dinner stuck in the lift with your
    husband, and so you missed Table Nine. I was at Table Ten, behind a fern,
    and missed nothing. As you know, your Aunt Vivienne and your Aunt Augusta
    have not exchanged a word in eleven years. This has never stopped either of
    them from having a great deal to say to the other.

    Augusta had caught a little of the confetti and two glasses of champagne,
    and was disposed to love somebody. Vivienne had wept in church, and was not
    yet fully dry, though she blamed the lilies.

    On the window side, going from Vivienne to Augusta, sat

        Otto, who is six, and says how people look;
        Uncle Pip, who has never reached the end of a sentence.

    On the band side they were elbow to elbow. They dealt with this by turning
    their backs, and sending everything the long way round.

    I give each message as it stood when it left each mouth, so that you'll know
    whom to thank.


                                      THE SOUP

    It was chilled sorrel, and so was the company. Augusta leaned towards Pip,
    with very bright eyes. "Tell her I have not forgotten her poisonous little
    chat with the Danish sailor, and nobody ever came to the door for her."

    (His name was Anders. He came to the house one Sunday with a ring, Vivienne
    answered the door, and he sailed on the Monday. What passed on the step has
    never been established.)

        Pip lost the ending, and patted his pockets for it.
            "She says she has not forgotten your poisonous little chat with the
            Danish sailor."
        Otto was asked to say just that and nothing else.
            "She says she has not forgotten your poisonous little chat with the
            Danish sailor, and she's nearly crying."

    Vivienne gave it five out of ten. She spoke to Otto, with half an eye on her
    sister. "Tell her I had my reasons about the Danish sailor, whatever her
    overheated imagination says, and he had very small eyes."

        Otto delivered it at the top of his voice, with illustrations.
            "She says she had her reasons about the Danish sailor, whatever your
            overheated imagination says, and he had very small eyes. And she
            looks at you when you're not looking."
        Pip said there was something else as well, and it would come to him. It
        was the part about how she looked.
            "She says she had her reasons about the Danish sailor, whatever your
            overheated imagination says, and he had very small eyes."

    Augusta showed the table her other profile.

    The band struck up a foxtrot. Pip got up, forgot why, and was danced away by
    a bridesmaid. That left Otto on the window side.


                                      THE FISH

    We had sole, rolled up tight, with a grape on it. Vivienne addressed Otto,
    blinking rather fast. "Tell her I still have all nine heartless words of the
    postcard from Lisbon, and it was a very long winter on my own."

    (All through your grandmother's last winter Vivienne did the nights, and
    Augusta was on tour. She sent one postcard. It had a tram on it, and said
    that the weather was mixed.)

        Otto, who sees things from below, had noticed something.
            "She says she still has all nine heartless words of the postcard
            from Lisbon, and it was a very long winter on her own. And she's
            nearly crying."

    Augusta's fan slowed down, and stopped. She turned to Otto, trying to look
    severe. "Tell her she was loathsomely brave, and deserved better than the
    postcard from Lisbon, and I was too frightened to come home."

        Otto has been told that it's rude to stare, but not that it's rude to
        report.
            "She says you were loathsomely brave, and deserved better than the
            postcard from Lisbon, and she was too frightened to come home. And
            she smiled by accident."

    Vivienne's handbag slid off her knee, and she let it lie.

    Then came a tango. Otto went off to slide on his knees. There was nobody
    left on the window side.

    Having run out of relations so early, they ate the rest of the dinner in
    silence.


                                     THE COFFEE

    And so the long way round was nothing but empty chairs. "Kindly tell my
    sister," Augusta began, and looked along the whole curve of them, until she
    came to the person at her elbow.

    I am certain that she meant to say something else. But it was eleven years
    since she had tried, and her mouth went the way it knew. "You sent Anders
    away," she said, and there was nobody to do anything about it.

    Vivienne had been listening to messengers all evening, and she had picked up
    the trade. I watched her take that sentence, and lose the worst of it, and
    look at the face it came from.

    "You're asking about the Danish sailor," she said. "And you're nearly
    crying."

    "Yes," said Augusta. "I can't even remember his face. I've only kept him up
    because it was something to be not speaking to you about."

    Vivienne took her hand, rather as if it were a parcel. "He was married,
    Augusta. I thought you had better hate me than feel a fool. I didn't know
    that you'd be so thorough."

    They were last seen drinking to his wife, poor woman.

    Your loving godmother,
    Hester

    P.S. Send some cake to Otto, who did the most good.

    P.P.S. Keep the seating plan, but don't count on its working twice.


    To have this evening again:
    kindly --seed 102 --family ours.txt vivienne otto pip augusta
    """
  expect_letter(command, family, letter)
}

test "a guest's pronouns change, and an aunt's beside them don't" with scenarios {
  command = "--seed 1 --family ours.txt ann josé okafor-williams"
  family = """
    barnaby: Ann, she
    dolores: the Reverend José, he
    prudence: Mr. Okafor-Williams, he
    """
  letter = """
    Dearest Nell,

    You spent the whole of your own wedding dinner stuck in the lift with your
    husband, and so you missed Table Nine. I was at Table Ten, behind a fern,
    and missed nothing. As you know, your Aunt Augusta and your Aunt Vivienne
    have not exchanged a word in eleven years. This has never stopped either of
    them from having a great deal to say to the other.

    Augusta had wept in church, and was not yet fully dry, though she blamed the
    lilies. Vivienne made her entrance late, in feathers, and nobody had looked
    round.

    On the window side, going from Augusta to Vivienne, sat

        Ann, who has had nothing since lunch;
        the Reverend José, who always knows a little more than was said.

    On the band side, going from Vivienne to Augusta, sat

        Mr. Okafor-Williams, who is a court stenographer, and has brought his
        pad.

    I give each message as it stood when it left each mouth, so that you'll know
    whom to thank.


                                      THE SOUP

    It was chilled sorrel, and so was the company. Augusta spoke to Ann, in her
    silkiest voice. "Tell her I still remember her criminal handling of Father's
    Morris, and so does the harbourmaster."

    (Your grandfather's Morris went off the end of the slipway on Regatta Day,
    with Vivienne at the wheel. Augusta, who was nineteen, told him she had been
    driving it herself, and has been waiting to be thanked ever since.)

        Ann had finished hers, and was thinking ahead.
            "She says she still remembers your criminal handling of Father's
            Morris, and so does the harbourmaster. And she'd like your bread
            roll, if you've finished."
        José lowered his voice until it carried to the kitchens.
            "She says she still remembers your criminal handling of Father's
            Morris, and so does the harbourmaster. And she'd like your bread
            roll, if you've finished. Also, she thinks that hat is brave."

    Vivienne did nothing dramatic at all, which is how I knew it had hurt. She
    sent her bread roll along, as she used to in the nursery, and I saw how far
    the plate got. She turned to José, not quite steadily. "Tell her she has
    always been such a tedious saint over Father's Morris, and nobody asked her
    to lie."

        José thought it only right that she should know.
            "She says you have always been such a tedious saint over Father's
            Morris, and nobody asked you to lie. And she has been to see a
            solicitor."
        Ann saw no reason for the trip to be wasted.
            "She says you have always been such a tedious saint over Father's
            Morris, and nobody asked you to lie. And she has been to see a
            solicitor. Also, she'd like your bread roll, if you've finished."

    It went in deep. Augusta looked, for a moment, every day of her age. She
    gave up her bread roll without a word. The plate came back very clean.

    The band struck up a foxtrot. José saw two people dancing who shouldn't be,
    and went for a closer look. That left Ann on the window side.


                                      THE FISH

    We had sole, rolled up tight, with a grape on it. Vivienne leaned towards
    Okafor-Williams, with relish. "Tell her I did notice her cowardly exit from
    the Harrogate matinee, and I played the whole second act to her coat."

    (Vivienne understudied for six years and went on once, at a Wednesday
    matinee in Harrogate. She had sent Augusta a ticket for the front row. After
    the interval it was the only empty seat in the house.)

        Okafor-Williams altered nothing. It agreed with his notes.
            "She says she did notice your cowardly exit from the Harrogate
            matinee, and she played the whole second act to your coat."

    Augusta gave the cruet a look that used to silence six hundred girls. She
    addressed Okafor-Williams, reddening from the collar up. "Tell her I could
    hear her bellowing in the Harrogate matinee perfectly well from the street,
    and the maid was better."

        Okafor-Williams gave it verbatim, including the sniff.
            "She says she could hear your bellowing in the Harrogate matinee
            perfectly well from the street, and the maid was better."

    Vivienne laughed, and it came out in the wrong key.

    Then came a tango. Okafor-Williams adjourned, with the best man. There was
    nobody left on the band side.


                                     THE ROAST

    There was saddle of lamb, carved by a boy who had had it described to him.
    Augusta leaned towards Ann, with her chin not quite under control. "Tell her
    she still overwaters Mother's jasmine."

    (Vivienne carried the jasmine out of your grandmother's porch on the day of
    the funeral, while Augusta was seeing to the sandwiches. It stands in her
    front window, which Augusta has no reason to walk past, and does.)

        Ann passed it on with her mouth full and her eye on her plate.
            "She says you still overwater Mother's jasmine, and she'd like your
            stuffing, if you've finished."

    Vivienne showed the table her other profile. Her stuffing set off round the
    table, and met with an accident. She turned to Ann, somewhat pink. "Tell her
    she would have looked after Mother's jasmine like a gaoler, and even her cat
    moved next door."

        Ann attached a small matter of her own.
            "She says you would have looked after Mother's jasmine like a
            gaoler, and even your cat moved next door. And she'd like your
            stuffing, if you've finished."

    The clasp of Augusta's handbag was heard to shut. She gave up her stuffing
    without a word. The plate came back very clean.

    The band went into a polka. Ann danced off in the direction of the kitchens.
    There was nobody left on the window side.

    Having run out of relations so early, they ate the rest of the dinner in
    silence.


                                     THE COFFEE

    And so there was nothing between them but empty chairs, with napkins on
    them. "Kindly tell my sister," Augusta began, and turned to the seat beside
    her, and the one beyond that. Then there was nowhere else to look.

    "You sank Father's Morris," said Augusta. It got there in no time at all,
    and it arrived whole.

    Vivienne had hers ready. "And you have been dining out on it for fifty
    years. I wish I had sunk it deeper."

    They rose together, and gathered their wraps with the same movement, which
    is their mother's. They left by different doors, and then had to wait for
    taxis under the same small awning. The feud is in excellent health.

    Your loving godmother,
    Hester

    P.S. Send some cake to Ann, who did the most good. José did the most harm,
    and can wait for a card.

    P.P.S. Vivienne is still brooding over "she thinks that hat is brave".
    Augusta never said it. That was José, and it is high time that somebody said
    so.

    P.P.P.S. There is always the christening. Try them in a different order.


    To have this evening again:
    kindly --seed 1 --family ours.txt augusta ann josé vivienne okafor-williams
    """
  expect_letter(command, family, letter)
}

test "with no guests cast, the usual ones come, and the bride may share a name" with scenarios {
  command = "--seed 2 --family ours.txt ida felix"
  family = """
    nell: Ida
    hester: Mary-Ann
    vivienne: Rose, Posy
    """
  letter = """
    Dearest Ida,

    You spent the whole of your own wedding dinner upstairs, being sewn back
    into your dress, and so you missed Table Nine. I was at Table Ten, behind a
    fern, and missed nothing. As you know, your Aunt Augusta and your Aunt Rose
    have not exchanged a word in eleven years. This has never stopped either of
    them from having a great deal to say to the other.

    Rose had caught a little of the confetti and two glasses of champagne, and
    was disposed to love somebody. Augusta had come in her funeral shoes, and I
    knew that whatever else she did tonight, she wouldn't bend.

    On the window side, going from Augusta to Rose, sat

        Great-Aunt Ida, who has left her hearing aid in the taxi.

    On the band side, going from Rose to Augusta, sat

        Cousin Felix, who writes romances, and can't leave work at home.

    I give each message as it stood when it left each mouth, so that you'll know
    whom to thank.


                                      THE SOUP

    It was a consomme so clear that one could read the pattern of the plate
    through it. Rose addressed Felix, with very bright eyes. "Tell her I have
    not forgotten her poisonous little chat with the Danish sailor, and nobody
    ever came to the door for her."

    (His name was Anders. He came to the house one Sunday with a ring, Augusta
    answered the door, and he sailed on the Monday. What passed on the step has
    never been established.)

        Felix gazed at the candle until he knew what she had really meant.
            "She says she has not forgotten your poisonous little chat with the
            Danish sailor, and nobody ever came to the door for you. And she
            keeps your photograph under her pillow."

    Augusta's back, already straight, got straighter. She turned to Felix,
    somewhat pink. "Tell her the Danish sailor was too much for a silly girl
    like her, and I couldn't bear to mention his wife."

        Felix, who is paid by the word, could not leave it there.
            "She says the Danish sailor was too much for a silly girl like you,
            and she couldn't bear to mention his wife. And she thinks of you
            whenever the lamps are lit."

    Rose's fan slowed down, and stopped.

    The band struck up a foxtrot. Felix caught a stranger's eye across the
    crowded room, and had to go. There was nobody left on the band side.


                                      THE FISH

    We had trout with almonds, each trout wearing the family expression. Augusta
    spoke to Ida, blinking rather fast. "Tell her I still have all nine
    heartless words of the postcard from Lisbon, and it was a very long winter
    on my own."

    (All through your grandmother's last winter Augusta did the nights, and Rose
    was on tour. She sent one postcard. It had a tram on it, and said that the
    weather was mixed.)

        Ida said there was no need to shout, she had heard perfectly.
            "She says she still has all nine heartless words of the coastguard
            from Lisbon, and it was a very long winter on her own."

    Rose looked into her glass, and then at the bottle, and then thought about
    the coastguard from Lisbon. She leaned towards Ida, from behind her napkin.
    "Tell her she has a filthy mind, and the coastguard from Lisbon was only a
    friend, and I am touched that she kept track."

        Ida had no trouble with that one.
            "She says you have a filthy mind, and the coastguard from Lisbon was
            only a friend, and she is touched that you kept track."

    Augusta repeated "the coastguard from Lisbon" under her breath, as though
    parsing it.

    Then came a tango. Ida, who took it for the Charleston, went and did that.
    There was nobody left on the window side.

    Having run out of relations so early, they ate the rest of the dinner in
    silence.


                                     THE COFFEE

    And so there was nothing between them but empty chairs, with napkins on
    them. "Kindly tell my sister," Rose began, and turned to the seat beside
    her, and the one beyond that. Then there was nowhere else to look.

    Rose said it herself, and it came out rusty. "I can't even remember his
    face. I've only kept him up because it was something to be not speaking to
    you about."

    Augusta opened her mouth, and couldn't. But she took the icing off her cake,
    which Rose has always liked and she never has, and put it on a saucer, and
    gave it a very small push.

    "I can reach," said Rose. It isn't peace, Ida, but it has been eaten.

    Your loving godmother,
    Mary-Ann

    P.S. Send some cake to Cousin Felix, who did the most good.

    P.P.S. Augusta has written "she keeps your photograph under her pillow" on
    the back of her place card. Rose never said it. That was Felix, and you are
    to take it to your grave.

    P.P.P.S. Don't blame your seating plan. Nothing would have got all the way
    through to Augusta tonight.


    To have this evening again:
    kindly --seed 2 --family ours.txt augusta ida rose felix
    """
  expect_letter(command, family, letter)
}

test "Prudence corrects the record, and then has nothing to alter" with scenarios {
  command = "--seed 1635 augusta prudence ida vivienne"
  letter = """
    Dearest Nell,

    You spent the whole of your own wedding dinner upstairs, being sewn back
    into your dress, and so you missed Table Nine. I was at Table Ten, behind a
    fern, and missed nothing. As you know, your Aunt Augusta and your Aunt
    Vivienne have not exchanged a word in eleven years. This has never stopped
    either of them from having a great deal to say to the other.

    Vivienne had caught a little of the confetti and two glasses of champagne,
    and was disposed to love somebody. Augusta arrived in navy, like the
    headmistress she was, having found two misprints in the order of service.

    On the window side, going from Augusta to Vivienne, sat

        Miss Prudence, who is a court stenographer, and has brought her pad;
        Great-Aunt Ida, who has left her hearing aid in the taxi.

    On the band side they were elbow to elbow. They dealt with this by turning
    their backs, and sending everything the long way round.

    I give each message as it stood when it left each mouth, so that you'll know
    whom to thank.


                                      THE SOUP

    It was chilled sorrel, and so was the company. Vivienne leaned towards Ida,
    with very bright eyes. "Tell her I hope she enjoyed her grubby profit on the
    old piano, and I still know my half of the duet."

    (They learned duets on that piano, Augusta at the bottom, counting, and
    Vivienne at the top, not. When the house was cleared Augusta sold it, and
    Vivienne found out by hearing it through the wall of a public house.)

        Ida thought it an odd thing to bring up, but passed it on.
            "She says she hopes you enjoyed your grubby profit on the old
            soprano, and she still knows her half of the duet."
        Prudence turned back a page and corrected the record.
            "She says she hopes you enjoyed your grubby profit on the old piano,
            and she still knows her half of the duet."

    Augusta gave the cruet a look that used to silence six hundred girls. She
    addressed Prudence, with her colour rising. "Tell her the old piano is well
    out of reach of her sticky fingers, and the neighbours wrote to thank me."

        Prudence altered nothing. It agreed with her notes.
        Ida took it in her bad ear. (The other is her worse ear.)
            "She says the old soprano is well out of reach of your sticky
            fingers, and the neighbours wrote to thank her."

    Vivienne looked into her glass, and then at the bottle, and then thought
    about the old soprano.

    The band struck up a foxtrot. Ida, who took it for the Charleston, went and
    did that. That left Prudence on the window side.


                                      THE FISH

    We had sole, rolled up tight, with a grape on it. Augusta spoke to Prudence,
    in her silkiest voice. "Tell her I still remember her criminal handling of
    Father's Morris, and so does the harbourmaster."

    (Your grandfather's Morris went off the end of the slipway on Regatta Day,
    with Vivienne at the wheel. Augusta, who was nineteen, told him she had been
    driving it herself, and has been waiting to be thanked ever since.)

        Prudence gave it verbatim, including the sniff.
            "She says she still remembers your criminal handling of Father's
            Morris, and so does the harbourmaster."

    Vivienne went white under her rouge, and left it standing there alone. She
    turned to Prudence, with a rattle of rings. "Tell her she has always been
    such a tedious saint over Father's Morris, and nobody asked her to lie."

        Prudence repeated it as if under oath.
            "She says you have always been such a tedious saint over Father's
            Morris, and nobody asked you to lie."

    Augusta sat quite still, the way she did when the telegram came about
    Father.

    Then came a tango. Prudence adjourned, with the best man. There was nobody
    left on the window side.

    Having run out of relations so early, they ate the rest of the dinner in
    silence.


                                     THE COFFEE

    And so the long way round was nothing but empty chairs. "Kindly tell my
    sister," Vivienne began, and looked along the whole curve of them, until she
    came to the person at her elbow.

    "You sold our piano," said Vivienne. It got there in no time at all, and it
    arrived whole.

    Augusta had hers ready. "And I would sell it again, with you inside it."

    They rose together, and gathered their wraps with the same movement, which
    is their mother's. They left by different doors, and then had to wait for
    taxis under the same small awning. The feud is in excellent health.

    Your loving godmother,
    Hester

    P.S. Send some cake to Great-Aunt Ida, who did the most good. Prudence did
    the most harm, and can wait for a card.

    P.P.S. There is always the christening. Try them in a different order.


    To have this evening again:
    kindly --seed 1635 augusta prudence ida vivienne
    """
  expect_letter(command, "", letter)
}

test "descriptions bring their own stops, and the aunts are Hetty and Shea" with scenarios {
  command = "--seed 9 --family ours.txt sam al bo jo"
  family = """
    augusta: Henrietta, Hetty
    vivienne: Sheila, Shea
    pip: Sam, he, is nine.
    otto: Al, he, is deaf!
    felix: Bo, she, writes (a little)
    ida: Jo, she, was ninety in May.
    """
  letter = """
    Dearest Nell,

    You spent the whole of your own wedding dinner being photographed beside a
    horse, and so you missed Table Nine. I was at Table Ten, behind a fern, and
    missed nothing. As you know, your Aunt Henrietta and your Aunt Sheila have
    not exchanged a word in eleven years. This has never stopped either of them
    from having a great deal to say to the other.

    Henrietta had wept in church, and was not yet fully dry, though she blamed
    the lilies. Sheila had caught a little of the confetti and two glasses of
    champagne, and was disposed to love somebody.

    On the window side, going from Henrietta to Sheila, sat

        Sam, who is nine.
        Al, who is deaf!

    On the band side, going from Sheila to Henrietta, sat

        Bo, who writes (a little);
        Jo, who was ninety in May.

    I give each message as it stood when it left each mouth, so that you'll know
    whom to thank.


                                      THE SOUP

    It was watercress, with a swirl of cream meant to be your initials.
    Henrietta addressed Sam, like a woman laying down an ace. "Tell her she is
    famous for stealing the Christmas trifle, and it has never once set."

    (The trifle was your great-grandmother's, and was never written down until
    Sheila gave it to a magazine, as "Sheila's Naughty Noel". She had changed
    the sherry. It won a prize.)

        Sam stood on his chair for a good look at the sender.
            "She says you are famous for stealing the Christmas trifle, and it
            has never once set. And she looked really pleased with herself."
        Al stopped to look for his napkin, and that was the end of the part
        about how she looked.
            "She says you are famous for stealing the Christmas trifle, and it
            has never once set."

    Sheila did nothing dramatic at all, which is how I knew it had hurt. She
    leaned towards Al, with a rattle of rings. "Tell her the Christmas trifle
    was never the same after she got her stingy hands on it, and Father used to
    give his to the dog."

        Al paused for breath, and was reminded of a man he knew in Leeds.
            "She says the Christmas trifle was never the same after you got your
            stingy hands on it."
        Sam delivered it at the top of his voice, with illustrations.
            "She says the Christmas trifle was never the same after you got your
            stingy hands on it, and her hands are wobbling."

    Henrietta's back, already straight, got straighter.

    The band struck up a foxtrot. Al got up, forgot why, and was danced away by
    a bridesmaid. That left Sam on the window side.


                                      THE FISH

    We had poached salmon, in a full suit of cucumber scales. Sheila spoke to
    Bo, with relish. "Tell her Granny's locket looks very striking on her
    scraggy neck, and it was clever of her to visit so often at the end."

    (The locket was promised to Sheila and left to Henrietta, by an old lady who
    enjoyed that sort of thing. Henrietta wears it on all occasions when Sheila
    is likely to be present. Nobody has ever seen it open.)

        Bo felt that the scene wanted something.
            "She says Granny's locket looks very striking on your scraggy neck,
            and it was clever of you to visit so often at the end. And you are
            the shore to her little boat."
        Jo thought it an odd thing to bring up, but passed it on.
            "She says Granny's rocket looks very striking on your scraggy neck,
            and it was clever of you to visit so often at the end. And you are
            the shore to her little boat."

    Henrietta had prepared for many things tonight, but not for Granny's rocket.
    She turned to Jo, biting her lip. "Tell her she is cracked, and Granny had
    no more to do with Granny's rocket than I had, though the old lady would
    have loved a go."

        Jo, now that it was nonsense, heard every word.
        Bo gazed at the candle until she knew what she had really meant.
            "She says you are cracked, and Granny had no more to do with
            Granny's rocket than she had, though the old lady would have loved a
            go. And it has been winter in her heart without you."

    Sheila looked into her glass, and then at the bottle, and then thought about
    Granny's rocket.

    Then came a tango. Bo caught a stranger's eye across the crowded room, and
    had to go. That left Jo on the band side.


                                     THE ROAST

    There was guinea fowl, which is chicken with a grievance. Henrietta turned
    to Sam, with very bright eyes. "Tell her I still have all nine heartless
    words of the postcard from Lisbon, and it was a very long winter on my own."

    (All through your grandmother's last winter Henrietta did the nights, and
    Sheila was on tour. She sent one postcard. It had a tram on it, and said
    that the weather was mixed.)

        Sam was asked to say just that and nothing else.
            "She says she still has all nine heartless words of the postcard
            from Lisbon, and it was a very long winter on her own. And she's
            nearly crying."

    Sheila asked to hear it again, claiming the band was loud. She leaned
    towards Sam, with one corner of her mouth misbehaving. "Tell her she was
    loathsomely brave, and deserved better than the postcard from Lisbon, and I
    was too frightened to come home."

        Sam, who sees things from below, had noticed something.
            "She says you were loathsomely brave, and deserved better than the
            postcard from Lisbon, and she was too frightened to come home. And
            she smiled by accident."

    Henrietta said "Oh," in a voice I haven't heard since we were at school.

    The band went into a polka. Sam went off to slide on his knees. There was
    nobody left on the window side.


                                     THE CHEESE

    The Brie had been waiting since noon, and was making for the door. Sheila
    addressed Jo, after some rehearsal. "Tell her I miss her plodding way with
    the old piano, and nobody else could keep me in time."

    (They learned duets on that piano, Henrietta at the bottom, counting, and
    Sheila at the top, not. When the house was cleared Henrietta sold it, and
    Sheila found out by hearing it through the wall of a public house.)

        Jo took it in her bad ear. (The other is her worse ear.)
            "She says she misses your plodding way with the old soprano, and
            nobody else could keep her in time."

    Henrietta searched sixty years of memory for the old soprano, and got a
    surprise. She spoke to Jo, with her shoulders going. "Tell her she has a
    deranged memory if she thinks I had any dealings with the old soprano, and I
    hope she is getting enough sleep."

        Jo had no trouble with that one.
            "She says you have a deranged memory if you think she had any
            dealings with the old soprano, and she hopes you are getting enough
            sleep."

    Sheila mouthed "the old soprano?" at a waiter, who couldn't help.

    Somebody had asked for the conga. Jo, who took it for the Charleston, went
    and did that. There was nobody left on the band side.

    Having run out of relations so early, they ate the rest of the dinner in
    silence.


                                     THE COFFEE

    And so there was nothing between them but empty chairs, with napkins on
    them. "Kindly tell my sister," Henrietta began, and turned to the seat
    beside her, and the one beyond that. Then there was nowhere else to look.

    Henrietta said it herself, and it came out rusty. "I still make it every
    year, Shea. It serves twelve. I am eating it until February."

    Sheila waited, from habit, for somebody to pass it on. Then she understood
    that it had already come.

    "So do I. I only put it in the magazine so that you'd write in and correct
    it."

    She moved her cup closer, and then, since it was there, herself. You are to
    expect them both at Christmas, with one trifle.

    Your loving godmother,
    Hester

    P.S. Send some cake to Sam, who did the most good.

    P.P.S. Sheila has written "it has been winter in her heart without you" on
    the back of her place card. Henrietta never said it. That was Bo, and you
    are to take it to your grave.

    P.P.P.S. Keep the seating plan, but don't count on its working twice.


    To have this evening again:
    kindly --seed 9 --family ours.txt henrietta sam al sheila bo jo
    """
  expect_letter(command, family, letter)
}

test "names are typed with other apostrophes and hyphens than the file's" with scenarios {
  command =
    "--seed 5 --family ours.txt \"D'Arcy\" mary\u{2011}ann --swap \"d'arcy\" Mary\u{2010}Ann"
  family = """
    otto: D’Arcy, he
    pip: Mary-Ann, she
    """
  letter = """
    Dearest Nell,

    You spent the whole of your own wedding dinner upstairs, being sewn back
    into your dress, and so you missed Table Nine. I was at Table Ten, behind a
    fern, and missed nothing. As you know, your Aunt Augusta and your Aunt
    Vivienne have not exchanged a word in eleven years. This has never stopped
    either of them from having a great deal to say to the other.

    Augusta arrived in navy, like the headmistress she was, having found two
    misprints in the order of service. Vivienne made her entrance late, in
    feathers, and nobody had looked round.

    On the window side, going from Augusta to Vivienne, sat

        Mary-Ann, who is six, and says how people look.

    On the band side, going from Vivienne to Augusta, sat

        D’Arcy, who has never reached the end of a sentence.

    I give each message as it stood when it left each mouth, so that you'll know
    whom to thank.


                                      THE SOUP

    It was watercress, with a swirl of cream meant to be your initials. Augusta
    turned to Mary-Ann, blinking rather fast. "Tell her she still overwaters
    Mother's jasmine."

    (Vivienne carried the jasmine out of your grandmother's porch on the day of
    the funeral, while Augusta was seeing to the sandwiches. It stands in her
    front window, which Augusta has no reason to walk past, and does.)

        Mary-Ann, who sees things from below, had noticed something.
            "She says you still overwater Mother's jasmine, and she's nearly
            crying."

    Vivienne raised one eyebrow, and kept the other in reserve. She spoke to
    Mary-Ann, after a glance through the flowers. "Tell her Mother's jasmine is
    managing without her beastly advice, but I never know when to prune."

        Mary-Ann was asked to say just that and nothing else.
            "She says Mother's jasmine is managing without your beastly advice,
            but she never knows when to prune. And she looks at you when you're
            not looking."

    Augusta had a reply ready, and found that it no longer fitted.

    The band struck up a foxtrot. Mary-Ann went off to slide on her knees. There
    was nobody left on the window side.


                                      THE FISH

    We had poached salmon, in a full suit of cucumber scales. Vivienne leaned
    towards D’Arcy, like a woman laying down an ace. "Tell her Granny's locket
    looks very striking on her scraggy neck, and it was clever of her to visit
    so often at the end."

    (The locket was promised to Vivienne and left to Augusta, by an old lady who
    enjoyed that sort of thing. Augusta wears it on all occasions when Vivienne
    is likely to be present. Nobody has ever seen it open.)

        D’Arcy lost the ending, and patted his pockets for it.
            "She says Granny's locket looks very striking on your scraggy neck."

    The clasp of Augusta's handbag was heard to shut. She addressed D’Arcy, with
    her colour rising. "Tell her she would have pawned Granny's locket within
    the week, and Granny said so too."

        D’Arcy paused for breath, and was reminded of a man he knew in Leeds.
            "She says you would have pawned Granny's locket within the week."

    Vivienne's fan opened with a noise like a pheasant going up.

    Then came a tango. D’Arcy got up, forgot why, and was danced away by a
    bridesmaid. There was nobody left on the band side.

    Having run out of relations so early, they ate the rest of the dinner in
    silence.


                                     THE COFFEE

    And so there was nothing between them but empty chairs, with napkins on
    them. "Kindly tell my sister," Augusta began, and turned to the seat beside
    her, and the one beyond that. Then there was nowhere else to look.

    I am certain that she meant to say something else. But it was eleven years
    since she had tried, and her mouth went the way it knew. "You still
    overwater Mother's jasmine," she said, and there was nobody to do anything
    about it.

    Vivienne had the answer to that. I saw her get it out and look at it, and
    put it back.

    "That cake was dry," she said.

    "Very dry," said Augusta.

    They sat on and watched the dancing, disapproving of the same people. I call
    it a truce.

    Your loving godmother,
    Hester

    P.S. Send some cake to Mary-Ann, who did the most good.

    P.P.S. I have tried it on the back of my menu, and no two people changing
    places would have done it.


    To have this evening again:
    kindly --seed 5 --family ours.txt augusta mary-ann vivienne d’arcy
    """
  expect_letter(command, family, letter)
}

test "a risked table of eight makes peace over five courses" with scenarios {
  command = "--seed 2027"
  letter = """
    Dearest Nell,

    You spent the whole of your own wedding dinner stuck in the lift with your
    husband, and so you missed Table Nine. I was at Table Ten, behind a fern,
    and missed nothing. As you know, your Aunt Augusta and your Aunt Vivienne
    have not exchanged a word in eleven years. This has never stopped either of
    them from having a great deal to say to the other.

    Augusta arrived in navy, like the headmistress she was, having found two
    misprints in the order of service. Vivienne had caught a little of the
    confetti and two glasses of champagne, and was disposed to love somebody.

    On the window side, going from Augusta to Vivienne, sat

        Canon Ambrose, who hears either pardon or repentance in everything;
        Cousin Lucian, who was an ambassador, and drops the worst word;
        Cousin Dolores, who always knows a little more than was said;
        young Juno, who is fifteen, and misses the start of everything.

    On the band side, going from Vivienne to Augusta, sat

        Uncle Otto, who has never reached the end of a sentence;
        little Pip, who is six, and says how people look;
        Great-Aunt Ida, who has left her hearing aid in the taxi;
        Cousin Barnaby, who has had nothing since lunch.

    I give each message as it stood when it left each mouth, so that you'll know
    whom to thank.


                                      THE SOUP

    It was chilled sorrel, and so was the company. Augusta turned to Ambrose,
    with her chin not quite under control. "Tell her I still have all nine
    heartless words of the postcard from Lisbon, and it was a very long winter
    on my own."

    (All through your grandmother's last winter Augusta did the nights, and
    Vivienne was on tour. She sent one postcard. It had a tram on it, and said
    that the weather was mixed.)

        Ambrose saw at once what a Christian must mean by this.
            "She forgives you for the postcard from Lisbon."
        Lucian thought this would go down better as a polite inquiry.
            "She asked about the postcard from Lisbon."
        Dolores thought it only right that she should know.
            "She asked about the postcard from Lisbon, and she thinks that hat
            is brave."
        Juno got one earphone out in time for the end.
            "Something something the postcard from Lisbon, and she thinks that
            hat is brave."

    Vivienne emptied her glass, and then her neighbour's. She addressed Juno,
    with her colour rising. "Tell her the postcard from Lisbon was more than her
    bossy bulletins deserved, and she liked having Mother to herself."

        Juno, under the tablecloth, was texting someone about how bored she was.
            "Something something the postcard from Lisbon, and you liked having
            Mother to yourself."
        Dolores hated to be the one to say it, and said it.
            "Something something the postcard from Lisbon, and you liked having
            Mother to yourself. And she has been to see a solicitor."
        Lucian declined to repeat unconfirmed reports.
            "Something something the postcard from Lisbon, and you liked having
            Mother to yourself."
        Ambrose knows a contrite heart when he hears one, and often when he
        doesn't.
            "She is heartily sorry about the postcard from Lisbon."

    Augusta took off her spectacles and cleaned them, though they were clean.

    The band struck up a foxtrot. Lucian was recalled to the floor for talks
    with the groom's mother. That left Ambrose, Dolores and Juno on the window
    side.


                                      THE FISH

    We had poached salmon, in a full suit of cucumber scales. Vivienne spoke to
    Otto, with relish. "Tell her I did notice her cowardly exit from the
    Harrogate matinee, and I played the whole second act to her coat."

    (Vivienne understudied for six years and went on once, at a Wednesday
    matinee in Harrogate. She had sent Augusta a ticket for the front row. After
    the interval it was the only empty seat in the house.)

        Otto got as far as the comma, and felt he had done enough.
            "She says she did notice your cowardly exit from the Harrogate
            matinee."
        Pip stood on his chair for a good look at the sender.
            "She says she did notice your cowardly exit from the Harrogate
            matinee, and she looked really pleased with herself."
        Ida had it repeated twice, and got it wrong with confidence.
            "She says she did notice your cowardly exit from the Harrogate
            manatee, and she looked really pleased with herself."
        Barnaby saw no reason for the trip to be wasted.
            "She says she did notice your cowardly exit from the Harrogate
            manatee, and she looked really pleased with herself. And she'd like
            your potatoes, if you've finished."

    Augusta had prepared for many things tonight, but not for the Harrogate
    manatee. She gave up her potatoes without a word. The plate came back very
    clean. She leaned towards Barnaby, from behind her napkin. "Tell her I
    cannot think why she is blithering about the Harrogate manatee, unless she
    means that nice day at the zoo."

        Barnaby passed it on with his mouth full and his eye on her plate.
            "She says she cannot think why you are blithering about the
            Harrogate manatee, unless you mean that nice day at the zoo. And
            she'd like your potatoes, if you've finished."
        Ida had no trouble with that one.
        Pip was asked to say just that and nothing else.
            "She says she cannot think why you are blithering about the
            Harrogate manatee, unless you mean that nice day at the zoo. And
            she'd like your potatoes, if you've finished. Also, she's trying not
            to laugh."
        Otto set off well, but never got as far as the part about how she
        looked.
            "She says she cannot think why you are blithering about the
            Harrogate manatee, unless you mean that nice day at the zoo. And
            she'd like your potatoes, if you've finished."

    Vivienne has dried on stage only twice, but the Harrogate manatee did it.
    She sent her potatoes along, as she used to in the nursery, and I saw how
    far the plate got.

    Then came a tango. Otto got up, forgot why, and was danced away by a
    bridesmaid. Barnaby danced off in the direction of the kitchens. That left
    Ida and Pip on the band side.


                                     THE ROAST

    There was saddle of lamb, carved by a boy who had had it described to him.
    Augusta leaned towards Ambrose, in her silkiest voice. "Tell her she is
    famous for stealing the Christmas trifle, and it has never once set."

    (The trifle was your great-grandmother's, and was never written down until
    Vivienne gave it to a magazine, as "Vivienne's Naughty Noel". She had
    changed the sherry. It won a prize.)

        Ambrose looked for the good in it, and I am afraid he found some.
            "She forgives you for the Christmas trifle."
        Dolores lowered her voice until it carried to the kitchens.
            "She forgives you for the Christmas trifle, and she knows what you
            paid for those fish knives."
        Juno sighed from the soles of her boots, and summarised.
            "Something something the Christmas trifle, and she knows what you
            paid for those fish knives."

    Vivienne showed the table her other profile. She turned to Juno, somewhat
    pink. "Tell her the Christmas trifle was never the same after she got her
    stingy hands on it, and Father used to give his to the dog."

        Juno had not realised that she was being spoken to.
            "Something something the Christmas trifle, and Father used to give
            his to the dog."
        Dolores never hands anything on without adding a little interest.
            "Something something the Christmas trifle, and Father used to give
            his to the dog. And the whole family agrees with her."
        Ambrose received it as a confession, from habit.
            "She is heartily sorry about the Christmas trifle, and the whole
            family agrees with her."

    Augusta said "Hm," which could have gone either way.

    The band went into a polka. Juno said that dancing was embarrassing, and was
    next seen in the middle of it. Ambrose gathered up his cassock and proved
    surprisingly light on his feet. That left Dolores on the window side.


                                     THE CHEESE

    The Brie had been waiting since noon, and was making for the door. Vivienne
    spoke to Pip, blinking rather fast. "Tell her I hope she enjoyed her grubby
    profit on the old piano, and I still know my half of the duet."

    (They learned duets on that piano, Augusta at the bottom, counting, and
    Vivienne at the top, not. When the house was cleared Augusta sold it, and
    Vivienne found out by hearing it through the wall of a public house.)

        Pip, who sees things from below, had noticed something.
            "She says she hopes you enjoyed your grubby profit on the old piano,
            and she still knows her half of the duet. And she's nearly crying."
        Ida said there was no need to shout, she had heard perfectly.
            "She says she hopes you enjoyed your grubby profit on the old
            soprano, and she still knows her half of the duet. And she's nearly
            crying."

    Augusta repeated "the old soprano" under her breath, as though parsing it.
    She addressed Ida, with her shoulders going. "Tell her she has a deranged
    memory if she thinks I had any dealings with the old soprano, and I hope she
    is getting enough sleep."

        Ida, now that it was nonsense, heard every word.
        Pip has been told that it's rude to stare, but not that it's rude to
        report.
            "She says you have a deranged memory if you think she had any
            dealings with the old soprano, and she hopes you are getting enough
            sleep. And she's trying not to laugh."

    Vivienne mouthed "the old soprano?" at a waiter, who couldn't help.

    Somebody had asked for the conga. Pip went off to slide on his knees. Ida,
    who took it for the Charleston, went and did that. There was nobody left on
    the band side.


                                      THE CAKE

    We were served the bottom tier, the one that had been holding everything up.
    Augusta addressed Dolores, on the second attempt. "Tell her Mother's jasmine
    looked well in her vulgar window last June, and I missed two buses looking."

    (Vivienne carried the jasmine out of your grandmother's porch on the day of
    the funeral, while Augusta was seeing to the sandwiches. It stands in her
    front window, which Augusta has no reason to walk past, and does.)

        Dolores lowered her voice until it carried to the kitchens.
            "She says Mother's jasmine looked well in your vulgar window last
            June, and she missed two buses looking. And she said much worse in
            church."

    Vivienne waited to see if there was any more to the speech. She leaned
    towards Dolores, after a glance through the flowers. "Tell her Mother's
    jasmine is managing without her beastly advice, but I never know when to
    prune."

        Dolores never hands anything on without adding a little interest.
            "She says Mother's jasmine is managing without your beastly advice,
            but she never knows when to prune. And she has been telling people
            your real age."

    Augusta gave the cruet a look that used to silence six hundred girls.

    They called the last waltz. Dolores saw two people dancing who shouldn't be,
    and went for a closer look. There was nobody left on the window side.


                                     THE COFFEE

    And so there was nothing between them but empty chairs, with napkins on
    them. "Kindly tell my sister," Augusta began, and turned to the seat beside
    her, and the one beyond that. Then there was nowhere else to look.

    I am certain that she meant to say something else. But it was eleven years
    since she had tried, and her mouth went the way it knew. "You sent one
    postcard," she said, and there was nobody to do anything about it.

    Vivienne had been listening to messengers all evening, and she had picked up
    the trade. I watched her take that sentence, and lose the worst of it, and
    look at the face it came from.

    "You're asking about the postcard from Lisbon," she said. "And you're nearly
    crying."

    "Yes," said Augusta. "I told you that I could manage, that winter. I
    couldn't. I wanted you to know without being told."

    Vivienne took her hand, rather as if it were a parcel. "I did know. I wrote
    you forty pages, and they were all excuses, so I sent the tram."

    There is talk of Lisbon in the spring. They understand that the weather is
    mixed.

    Your loving godmother,
    Hester

    P.S. Send some cake to young Juno, who did the most good. Dolores did the
    most harm, and can wait for a card.

    P.P.S. Keep the seating plan, but don't count on its working twice.


    To have this evening again:
    kindly --seed 2027 augusta ambrose lucian dolores juno vivienne otto pip ida barnaby
    """
  expect_letter(command, "", letter)
}

test "with a table to themselves, the sisters come to a truce" with scenarios {
  command = "--seed 1 augusta vivienne"
  letter = """
    Dearest Nell,

    You spent the whole of your own wedding dinner stuck in the lift with your
    husband, and so you missed Table Nine. I was at Table Ten, behind a fern,
    and missed nothing. As you know, your Aunt Augusta and your Aunt Vivienne
    have not exchanged a word in eleven years. This has never stopped either of
    them from having a great deal to say to the other.

    Augusta had wept in church, and was not yet fully dry, though she blamed the
    lilies. Vivienne made her entrance late, in feathers, and nobody had looked
    round.

    Somebody had given them a table to themselves. They got through five courses
    in perfect silence, each looking about for someone to say something to the
    other through.


                                     THE COFFEE

    The waiter set down the pot and fled. "Kindly tell my sister," Augusta
    began, to the sugar bowl, and stopped.

    I am certain that she meant to say something else. But it was eleven years
    since she had tried, and her mouth went the way it knew. "You sank Father's
    Morris," she said, and there was nobody to do anything about it.

    (Your grandfather's Morris went off the end of the slipway on Regatta Day,
    with Vivienne at the wheel. Augusta, who was nineteen, told him she had been
    driving it herself, and has been waiting to be thanked ever since.)

    Vivienne had the answer to that. I saw her get it out and look at it, and
    put it back.

    "That cake was dry," she said.

    "Very dry," said Augusta.

    They sat on and watched the dancing, disapproving of the same people. I call
    it a truce.

    Your loving godmother,
    Hester

    P.S. Next time, put somebody between them. They need to be misunderstood a
    little first.


    To have this evening again:
    kindly --seed 1 augusta vivienne
    """
  expect_letter(command, "", letter)
}

test "a gossip on her own keeps the feud going" with scenarios {
  command = "--seed 0 dolores"
  letter = """
    Dearest Nell,

    You spent the whole of your own wedding dinner upstairs, being sewn back
    into your dress, and so you missed Table Nine. I was at Table Ten, behind a
    fern, and missed nothing. As you know, your Aunt Augusta and your Aunt
    Vivienne have not exchanged a word in eleven years. This has never stopped
    either of them from having a great deal to say to the other.

    Augusta had wept in church, and was not yet fully dry, though she blamed the
    lilies. Vivienne had caught a little of the confetti and two glasses of
    champagne, and was disposed to love somebody.

    On the window side, going from Augusta to Vivienne, sat

        Cousin Dolores, who always knows a little more than was said.

    On the band side they were elbow to elbow. They dealt with this by turning
    their backs, and sending everything the long way round.

    I give each message as it stood when it left each mouth, so that you'll know
    whom to thank.


                                      THE SOUP

    It was chilled sorrel, and so was the company. Augusta spoke to Dolores,
    hunting in her sleeve for a handkerchief. "Tell her she still overwaters
    Mother's jasmine."

    (Vivienne carried the jasmine out of your grandmother's porch on the day of
    the funeral, while Augusta was seeing to the sandwiches. It stands in her
    front window, which Augusta has no reason to walk past, and does.)

        Dolores hated to be the one to say it, and said it.
            "She says you still overwater Mother's jasmine, and she has been
            telling people your real age."

    Vivienne laughed, and it came out in the wrong key. She turned to Dolores,
    with a rattle of rings. "Tell her she would have looked after Mother's
    jasmine like a gaoler, and even her cat moved next door."

        Dolores never hands anything on without adding a little interest.
            "She says you would have looked after Mother's jasmine like a
            gaoler, and even your cat moved next door. And she knows what you
            paid for those fish knives."

    Augusta sat quite still, the way she did when the telegram came about
    Father.

    The band struck up a foxtrot. Dolores saw two people dancing who shouldn't
    be, and went for a closer look. There was nobody left on the window side.

    Having run out of relations so early, they ate the rest of the dinner in
    silence.


                                     THE COFFEE

    And so the long way round was nothing but empty chairs. "Kindly tell my
    sister," Augusta began, and looked along the whole curve of them, until she
    came to the person at her elbow.

    "You still overwater Mother's jasmine," said Augusta. It got there in no
    time at all, and it arrived whole.

    Vivienne had hers ready. "And you still walk past it with your nose in the
    air. I shall move it to the back."

    They rose together, and gathered their wraps with the same movement, which
    is their mother's. They left by different doors, and then had to wait for
    taxis under the same small awning. The feud is in excellent health.

    Your loving godmother,
    Hester

    P.S. Dolores did the most harm, and can wait for a card.

    P.P.S. Vivienne is still brooding over "she has been telling people your
    real age". Augusta never said it. That was Dolores, and it is high time that
    somebody said so.

    P.P.P.S. One messenger isn't much to work with. Next time, spare them
    another.


    To have this evening again:
    kindly --seed 0 augusta dolores vivienne
    """
  expect_letter(command, "", letter)
}
