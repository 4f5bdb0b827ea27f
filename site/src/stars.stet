import icons { Icon }

pub view Star(is_earned: Bool) {
  <span class="star" class.earned={is_earned}><Icon name={icons.star}/></span>
}

pub view StarRow(stars: Int) {
  <span class="stars" role="img" aria-label="{stars} of 3 stars">
    for place in 0..3 { <Star is_earned={place < stars}/> }
  </span>
}
