// A tipper truck at the yard's barrier.
import ../../share/gate { Verdict }

// The barrier and the signs show what's being done with the load. With none, the truck is waiting.
pub view GateDrawing(verdict: Verdict?) {
  live is_raised = verdict is some(:accept | :sort)

  <svg class="gate" class.raised={@is_raised} viewBox="0 0 360 124" aria-hidden="true">
    <path
      class="heaps"
      d="M0 110 26 74 40 80 62 50 78 56 112 110Z M196 110 236 66 250 72 268 58 320 110Z"
    />
    <Truck/>
    <Barrier/>
    <rect class="steel" x="318" y="20" width="4" height="90"/>
    for at, listed in Verdict.all key listed {
      <g class="sign verdict-{listed.name}" class.lit={listed == verdict}>
        <rect x="290" y={12 + 21 * at} width="60" height="18" rx="3"/>
        <text x="320" y={25 + 21 * at}>{listed.label}</text>
      </g>
    }
    <rect class="road" y="110" width="360" height="14"/>
  </svg>
}

view Truck() {
  <g class="truck">
    <path class="rubble" d="M28 56 36 45 48 47 55 36 68 38 75 31 89 36 96 44 106 45 114 56Z"/>
    <path
      class="bricks"
      d="M50 47 61 44 63 50 52 53Z M74 38 84 41 82 47 72 44Z M90 48 101 48 101 54 90 54Z"
    />
    <path class="paint" d="M18 55H122V88H26Z"/>
    <path class="ribs" d="M44 60V83M63 60V83M82 60V83M101 60V83"/>
    <path class="paint" d="M127 58H149L163 76V94H127Z"/>
    <path class="glass" d="M133 63H147L156 76H133Z"/>
    <rect class="steel" x="24" y="89" width="142" height="7" rx="2"/>
    for x in [46, 70, 143] {
      <circle class="steel" cx={x} cy="99" r="11"/>
      <circle class="glass" cx={x} cy="99" r="4"/>
    }
  </g>
}

view Barrier() {
  <g class="arm">
    <rect x="182" y="77" width="88" height="7" rx="3"/>
    <path d="M190 80.5H262"/>
  </g>
  <rect class="steel" x="260" y="72" width="14" height="38" rx="3"/>
  <circle class="glass" cx="267" cy="80.5" r="2.5"/>
}
