// A picture of the letter and its reply, as the clues describe them.
import ./calendar { Day }
import ./clues { Clues, Heading }
import ./dateline { Guess, dateline }
import ./reading { answers, letter_readings, readings }

pub view Papers(clues: Clues, chosen: Day?) {
  <div class="papers">
    <Paper name="The letter" heading={clues.heading} guess={letter_guess(clues, chosen)}>
      "Sir, The wind being at last come fair, I send this by the packet, and beg you will favour me "
      "with a line by the first post, for we have had no news of you these three weeks."
    </Paper>
    if clues.reply is some(reply) {
      <Paper name="The reply" heading={reply.heading} guess={reply_guess(clues, chosen)}>
        "Madam, Yours came safe to hand, though somewhat the worse for the sea, and I lose no time "
        "in answering it."
      </Paper>
    }
  </div>
}

view Paper(name: Str, heading: Heading, guess: Guess?, children: view()) {
  <figure class="in-{guess.map(it => it.reading.calendar.name) else "doubt"}">
    <figcaption>
      {name} if guess is not none { ", as it would read on the chosen date" }
    </figcaption>
    <p class="dateline">
      for i, word in dateline(heading, guess) key i {
        <span class="word">
          for j, stroke in word key j {
            match stroke {
              :clear(text) => "{text}"
              :smudge(text) => <span class="smudge">{text}</span>
              :raised(text) => <sup>{text}</sup>
            }
          }
        </span>
        " "
      }
      if guess is some(known) {
        for year in known.reading.years[1..] { <small>"or {year.number} "</small> }
      }
    </p>
    <p class="body" aria-hidden="true">children()</p>
  </figure>
}

fn letter_guess(clues: Clues, chosen: Day?) -> Guess? {
  day = try chosen
  Guess { day, reading: try letter_readings(clues, day).first() }
}

fn reply_guess(clues: Clues, chosen: Day?) -> Guess? {
  reply = try clues.reply
  day = try answers(clues, try chosen).first()
  Guess { day, reading: try readings(reply.heading, day).first() }
}
