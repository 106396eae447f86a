// Everything that has happened to the register.
import ./layout { Shell }
import ./timeline { Timeline }

view HistoryScreen() at "/history" in Shell {
  <title>"History"</title>
  <header>
    <hgroup><h1>"History"</h1><p>"Every change to the register, newest first."</p></hgroup>
  </header>
  <Timeline topic={:everything}/>
}
