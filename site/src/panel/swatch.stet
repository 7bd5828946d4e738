import shading { Rgb }
import ../draw/habits
import ../minerals { Mineral }

// A chip of a mineral, in the colors that its veins have.
pub view Swatch(mineral: Mineral) {
  habit = habits.habit(mineral)

  <svg class="swatch" viewBox="0 0 20 20" aria-hidden="true">
    <Facet points="10,0 2,6 3,16 10,20" color={habit.late}/>
    <Facet points="10,0 18,5 17,15 10,20" color={habit.early}/>
    <Facet points="10,0 6,8 10,20 14,8" color={habit.early.mix(habit.late, 0.6) * 1.15}/>
  </svg>
}

view Facet(points: Str, color: Rgb) {
  css = color.to_srgb() * 255

  <polygon points={points} fill="rgb({css.r} {css.g} {css.b})"/>
}
