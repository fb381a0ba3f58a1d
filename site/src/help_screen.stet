// The rules of the game, for readers.
import ../../share/bets { points_per_chapter, starting_points }
import ./layout { Shell }

view HelpScreen() at "/help" in Shell {
  <title>"How to play"</title>
  <h1>"How to play"</h1>
  <div class="help">
    <Topic title="Points are free">
      "Each serial gives you {starting_points.with_commas()} points, and {points_per_chapter} more for every chapter, however late you join. They can't be bought, or moved to another serial."
    </Topic>
    <Topic title="Long shots pay more">
      "An answer's chance is its price. At 25%, a small stake comes back about four times over if you're right. The price rises as you spend, so a large stake is paid at a lower rate. You see just what you'd get before you commit, and that never changes afterward."
    </Topic>
    <Topic title="The questions are linked">
      "The editor marks what can't happen together, and every chance is worked out from the endings that are left. If the heir can only have sent the letter by being alive, then backing him as its sender makes his survival likelier too."
    </Topic>
    <Topic title="You get the price that you saw">
      "If someone moves your answer's price just before you commit, nothing is spent, and you're shown the new one. Each chance is rounded by itself, so a question's may not add up to exactly 100%."
    </Topic>
    <Topic title="Chapters settle things">
      "Guessing may close just before a chapter comes out. The editor then says what it revealed, and right guesses are paid at once. If a question is called off, you get your stake back. Its links still hold if the story just never answers it, and are lifted if the story broke one, or gave an answer that wasn't offered."
    </Topic>
    <Topic title="Your theories are your own">
      "Nobody is shown who backed what until the question is settled, not even the editor. Editors know too much, so they never play."
    </Topic>
  </div>
}

view Topic(title: Str, children: view()) { <div><h2>{title}</h2> <p>children()</p></div> }
