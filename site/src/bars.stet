// The bar that shows how much of a need was met, and its key.
import ../../share/sheet { Line }

// A need of `scale` cases fills the whole width. The figures are always given beside it.
pub view NeedBar(line: Line, scale: Int) {
  <div class="need-bar" aria-hidden="true">
    <span class="from-minimum" style.width="{percent(line.from_minimum(), scale)}%"></span>
    <span class="from-even-share" style.width="{percent(line.from_even_share(), scale)}%"></span>
    <span class="unmet" style.width="{percent(line.unmet(), scale)}%"></span>
  </div>
}

pub view BarKey() {
  <ul class="bar-key" aria-hidden="true">
    <li><span class="from-minimum"></span>"Minimum"</li>
    <li><span class="from-even-share"></span>"Even share"</li>
    <li><span class="unmet"></span>"Unmet"</li>
  </ul>
}

pub fn percent(part: Int, whole: Int) -> F64 {
  if whole == 0 { 0.0 } else { F64(part * 1_000 / whole) / 10.0 }
}
