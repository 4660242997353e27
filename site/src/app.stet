// The page.
import ./play
import ./ui/labels { Labels }
import ./ui/stage { Stage }

view Page() {
  <main>
    <Stage/>
    <Labels/>
    if play.has_gpu == false { <p>"This page needs WebGPU."</p> }
  </main>
}
