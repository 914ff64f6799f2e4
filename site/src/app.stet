import ./draw/textures { Textures }
import ./keys
import ./plan { Plan }
import ./play

view Page() {
  <div class="page" on.keydown={keys.press(event)}>
    <Textures/>
    <header class="masthead">
      <h1>"The House With Missing Rooms"</h1>
    </header>
    <main>
      <hgroup class="brief">
        <h2>{play.puzzle.title}</h2>
        <p>{play.puzzle.brief}</p>
      </hgroup>
      <div class="plans">
        <Plan side={:inside}/>
        <Plan side={:outside}/>
      </div>
      <p class="notice" class.refusal={play.notice.is_refusal()} role="status">
        {play.notice.sentence(play.house)}
      </p>
    </main>
  </div>
}
