// How to play. Visitors are shown its example too.
import ../../share/slicing { Line }
import ../../share/spiral { Cell }
import ./layout { Shell }
import ./roll { Highlight, Roll }

view RulesScreen() at "/rules" in Shell {
  <title>"How to play"</title>
  <main class="flow">
    <h1>"How to play"</h1>
    <div class="halves">
      <Example/>
      <Rules/>
    </div>
  </main>
}

pub view Example() {
  <figure class="example">
    <Roll
      tray={:taster}
      filling={:raspberry}
      strip="RASPBERRYTOASTDOUGH"
      highlight={Highlight {
        start: 14,
        end: 19,
        slice: Line { first: Cell { x: -2, y: 0 }, last: Cell { x: 0, y: 0 } },
      }}
    />
    <figcaption>
      "After RASPBERRY and TOAST, you add DOUGH. Its H begins the slice HER, which crosses three coils for 3 points."
    </figcaption>
  </figure>
}

pub view Rules() {
  <ol class="rules">
    <li>
      <h2>"Add a word"</h2>
      "On your turn, add any word of 2 to 12 letters to the end of the strip. It rolls round the outside of the cake."
    </li>
    <li>
      <h2>"Cut a slice"</h2>
      "Look for a straight line of letters that spells something: across, down or diagonally, forward or backward. It has to use one of your new letters, and cross at least two coils."
    </li>
    <li>
      <h2>"Count the coils"</h2>
      "A slice scores one point for each different coil that it crosses. Each square ring is a coil, and so is the middle letter."
    </li>
    <li>
      <h2>"Keep each other honest"</h2>
      "There's no dictionary, so dispute what you doubt and the host decides. A struck slice scores nothing. A struck word loses its slice too, and is peeled off unless another word follows it."
    </li>
    <li>
      <h2>"The host is the judge"</h2>
      "The host may raise a dispute and settle it, and may rule on their own words. Everyone sees each ruling."
    </li>
    <li>
      <h2>"Mind the clock"</h2>
      "The host chooses 3 minutes for a turn, a day, or no clock. When time is up, the turn runs out by itself. A peeling restarts the clock, and a dispute doesn't stop it. With no clock, anyone may skip a turn that has lasted a day."
    </li>
    <li>
      <h2>"When time runs short"</h2>
      "With a clock, if you've typed a word when your countdown reaches 0:03, it's played for you as an ordinary turn. Your slice goes with it, unless that's half picked or would be refused. After a peeling, change your word or press a letter on the tray, or it won't be played for you. You can only count on this while the game's page is open, in view and connected. Trouble with the network or your device's clock in the last fifteen seconds may still cost you the turn."
    </li>
    <li>
      <h2>"Sit out, and come back"</h2>
      "Press “Sit out”, and turns go round without you until you press “I'm back”. You also sit out if you miss two turns in a row. You keep your seat and your points. If only the last player is left, the game is paused until someone comes back, and after a day they may play on for one more turn."
    </li>
    <li>
      <h2>"Fill the tray"</h2>
      "The last word is trimmed to fit, and the highest score wins. There's then a day for any last disputes."
    </li>
  </ol>
}
