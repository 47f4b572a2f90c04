// A pipe in cross-section, to scale, from the house on the left to the main on the right. It's HTML
// and not one picture, so that its words stay readable on a phone.
import ../../share/defects { Finding }
import ../../share/feet { Distance, Length, Stretch, length_of }
import ../../src/report { Dig }
import ./scenery { Cloud, House }

// `whose` names the private side for this reader. With a `pipe_id`, each dig links to its card.
pub view Drawing(
  length: Length,
  county_line: Distance,
  digs: List<Dig>,
  whose: Str,
  pipe_id: Str? = none,
) {
  live line = percent(county_line, length)

  <figure aria-label="The pipe from the house to the main">
    <div class="scene">
      <Cloud/>
      <House/>
      <div class="riser"></div>
      <div class="street"><div class="main">"Main"</div></div>
      <div class="run">
        <div class="land private" style.width="{@line}%"></div>
        <div class="land county"></div>
        <div class="county-line" style.left="{@line}%">
          <span style.translate="{-@line}%">"County begins at {county_line} ft"</span>
        </div>
        for i, dig in digs {
          <Trench dig={dig} number={i + 1} length={length} pipe_id={pipe_id}/>
        }
        for dig in digs if dig.finished_at is none {
          for defect in dig.defects { <Marker finding={defect.finding} length={length}/> }
        }
      </div>
    </div>
    <div class="ruler" aria-hidden="true">
      for mark in ruler_marks(length) {
        <span style.left="{percent(mark, length)}%">"{mark} ft"</span>
      }
    </div>
    <figcaption>
      <span><i class="swatch private"></i>"{whose}: {county_line} ft"</span>
      <span><i class="swatch county"></i>"County's: {length - county_line} ft"</span>
      <span><i class="swatch dug"></i>"Dig"</span>
      if digs.any(is_passed_over) {
        <span><i class="swatch passed-over"></i>"Not being dug"</span>
      }
      if digs.any(dig => dig.finished_at is not none) {
        <span><i class="swatch new"></i>"Repaired"</span>
      }
      <span><i class="dot"></i>"Defect"</span>
      <span><i class="dot severe"></i>"Severe defect"</span>
    </figcaption>
  </figure>
}

view Trench(dig: Dig, number: Int, length: Length, pipe_id: Str?) {
  live name = "Dig {number}, {dig.feet.label()}"

  <div
    class="trench"
    class.finished={dig.finished_at is not none}
    style.left="{percent(dig.feet.from, length)}%"
    style.width="{percent(dig.feet.length(), length)}%"
  >
    <div
      class="dug private"
      class.passed-over={is_passed_over(dig)}
      style.width="{share(dig.private?.feet, dig.feet)}%"
    ></div>
    <div class="dug county" style.width="{share(dig.county, dig.feet)}%"></div>
    if pipe_id is some(id) {
      <a class="dig-number" href="/pipes/{id}#dig-{dig.id}" aria-label={@name} data-tip={@name}>
        "{number}"
      </a>
    } else {
      <span class="dig-number" data-tip={@name}>"{number}"</span>
    }
  </div>
}

// A defect takes up a foot, and is marked in the middle of it.
view Marker(finding: Finding, length: Length) {
  <i
    class="dot marker"
    class.severe={finding.severity is :severe}
    style.left="{percent(2 * finding.at + 1, 2 * length)}%"
    role="img"
    aria-label={finding.label()}
    data-tip={finding.label()}
  ></i>
}

fn is_passed_over(dig: Dig) -> Bool { dig.private?.choice is some(:declined | :closed) }

fn percent(part: Int, whole: Int) -> F64 { F64(part) * 100.0 / F64(whole) }

fn share(part: Stretch?, whole: Stretch) -> F64 { percent(length_of(part), whole.length()) }

// Round distances and then the pipe's end, with few enough that they don't touch on a phone.
fn ruler_marks(length: Length) -> List<Int> {
  step = [1, 2, 5, 10, 20, 50, 100].first_where(feet => feet * 5 >= length) else 200
  var marks = List<Int>()
  for i in 0..5 {
    if 4 * (length - i * step) >= 3 * step { marks.push(i * step) }
  }

  marks.push(length)
  marks
}

expect ruler_marks(80) == [0, 20, 40, 60, 80]
expect ruler_marks(62) == [0, 20, 40, 62]
expect ruler_marks(1) == [0, 1]
expect ruler_marks(1_000) == [0, 200, 400, 600, 800, 1_000]
