// What a visitor sees. Its picture is made up, since the village's map is only for villagers.
import ../../share/land { Area, Crop }
import ./patchwork { Bush, Land, Sun }
import ./sign_in { SignInForm }
import ./sketch
import ./sketch { Frame }

pub view Welcome() {
  <main class="welcome">
    <div class="stack">
      <Picture/>
      <p class="tagline">"Walk the boundary together, and agree on it once."</p>
      <p class="muted">
        "Each walk needs the plot's holder, the neighbor along every side and a witness. Sign in to see which walks need you."
      </p>
    </div>
    <SignInForm/>
  </main>
}

const frame = Frame { left: 70.0, top: 50.0, width: 460.0, height: 300.0 }
const walked = Area { left: 6, top: 4, right: 9, bottom: 6 }

const neighbors: [(Crop, Area)] = [
  (:beans, Area { left: 5, top: 2, right: 10, bottom: 4 }),
  (:orchard, Area { left: 9, top: 4, right: 12, bottom: 7 }),
  (:homestead, Area { left: 5, top: 6, right: 9, bottom: 8 }),
  (:maize, Area { left: 3, top: 4, right: 6, bottom: 6 }),
]

view Picture() {
  <svg class="map" viewBox={frame.view_box()} aria-hidden="true">
    <Bush frame={frame}/>
    <Land crop={:sunflowers} area={walked}/>
    for i, (crop, area) in neighbors key i { <Land crop={crop} area={area}/> }
    for i, edge in neighbors.filter_map(((_, area)) => walked.shared_edge(area)) key i {
      <polyline
        class="edge signed_up joining"
        points={sketch.line(edge)}
        stroke-width="7"
        style.animation-delay="{i + 1}s"
      />
    }
    <Sun frame={frame}/>
  </svg>
}
