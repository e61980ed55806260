import icons { Icon }
import ./score { max_stars }

pub view StarRow(count: Int) {
  <span class="stars" role="img" aria-label="{count} of {max_stars} stars">
    for i in 0..max_stars {
      <span class.earned={i < count}><Icon name={icons.star}/></span>
    }
  </span>
}
