import ./map { MountainMap }
import ./scene { dawn }

view Page() {
  <main class="light">
    <div class="stage"><MountainMap scene={dawn([])} time={480.0}/></div>
  </main>
}
