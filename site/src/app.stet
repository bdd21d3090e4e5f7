import ./job { Job }
import ./plan { Plan }
import ./rooms

var job = Job(rooms.all[0])

view Page() {
  <div class="page">
    <header>
      <h1>"Shove the Spare Sofa"</h1>
    </header>
    <main>
      <section class="stage">
        <hgroup>
          <h2>{@job.room.title}</h2>
          <p>{@job.room.story}</p>
        </hgroup>
        <div class="sheet"><Plan job={@job}/></div>
      </section>
    </main>
  </div>
}
