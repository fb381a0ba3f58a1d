// The rules of the game, for readers.
import ../../share/bets { points_per_chapter, starting_points }
import ./layout { Shell }

view HelpScreen() at "/help" in Shell {
  <title>"How to play"</title>
  <h1>"How to play"</h1>
  <div class="help">
    <Topic title="Points are free">
      "Each serial gives you {starting_points.with_commas()} points, and {points_per_chapter} more for every chapter, however late you join. They can't be bought, or moved to another serial."
    </Topic>
    <Topic title="Long shots pay more">
      "An answer's chance is its price. At 25%, a small stake comes back about four times over if you're right. The price rises as you spend, so a large stake is paid at a lower rate. You see just what you'd get before you commit, and that never changes afterward."
    </Topic>
    <Topic title="The questions are linked">
      "The editor marks what can't happen together, and every chance is worked out from the endings that are left. If the heir can only have sent the letter by being alive, then backing him as its sender makes his survival likelier too."
    </Topic>
    <Topic title="The chances add up to 100%">
      "Each is rounded up or down to make them add up, with <1% counting as 0 and >99% as 100. So two answers at the same price may show a point apart, and still pay the same. The rare exception is a question that could only add up by showing an answer as likelier than one that it requires. The charts' lines and “Chance then” round each price by itself."
    </Topic>
    <Topic title="You get the price that you saw">
      "If someone moves your answer's price just before you commit, nothing is spent, and you're shown the new one."
    </Topic>
    <Topic title="Chapters settle things">
      "Guessing may close just before a chapter comes out. The editor then says what it revealed, and right guesses are paid at once. If a question is called off, you get your stake back. Its links and clearings still hold if the story just never answers it, and are lifted if the story broke one, or gave an answer that wasn't offered."
    </Topic>
    <Topic title="A suspect can be cleared">
      "A chapter may clear an answer, as with an alibi. It then shows 0% and can't be backed, and nor can any answer that depends on it. Its question stays open, even with one answer left. If you backed it, your guess is shown as ruled out, and waits in secret until the question is settled or called off."
    </Topic>
    <Topic title="And brought back">
      "Alibis get broken. While its question is open, a later chapter may bring a cleared answer back. It's priced as if it had never been cleared, so a link may still rule it out. Old guesses on it pay just what they promised."
    </Topic>
    <Topic title="A stranger may turn up">
      "The editor may add a new answer to an open question, and it's marked as new until the next chapter. It opens at an even share, such as 25% if it's one of four that are possible, and guesses then move it like any other. Guesses that were already made stand, and lose if the new answer is right."
    </Topic>
    <Topic title="Your theories are your own">
      "Nobody is shown who backed what until the question is settled, not even the editor. Editors know too much, so they never play."
    </Topic>
  </div>
}

view Topic(title: Str, children: view()) { <div><h2>{title}</h2> <p>children()</p></div> }
