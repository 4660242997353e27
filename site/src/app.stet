// The page.
import ./play
import ./ui/stage { Stage }

view Page() {
  <main>
    <Stage/>
    if play.has_gpu == false { <p>"This page needs WebGPU."</p> }
  </main>
}
