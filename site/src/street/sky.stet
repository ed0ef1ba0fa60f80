// The sky is the match's clock, since the sun drops with every car.

table Hour  | high: Literal | low: Literal {
  afternoon | "#58aee3"     | "#cdeaf3"
  home_time | "#5ba3da"     | "#e6ecd9"
  teatime   | "#6b9bd0"     | "#fbe6b4"
  golden    | "#7f8fc7"     | "#ffd08c"
  sunset    | "#8a76b4"     | "#ffae72"
  afterglow | "#5d5096"     | "#f5866c"
  dusk      | "#272a5c"     | "#a85578"
}

pub view Sky(cars_to_come: Int) {
  live hour = Hour.all[Int(Hour.dusk) - cars_to_come]

  <div class="sky" style.background-color={@hour.high} style.color={@hour.low} aria-hidden="true">
    <div class="stars"></div>
    <div class="sun"></div>
    for cloud in 0..4 {
      <svg class="cloud" style.--cloud={cloud} viewBox="0 0 120 40">
        <path d="M12 40a12 12 0 0 1 6-23a17 17 0 0 1 28-8a20 20 0 0 1 36 6a15 15 0 0 1 22 8a9 9 0 0 1 4 17Z"/>
      </svg>
    }
  </div>
}

pub view Lamp(is_on_right: Bool) {
  <div class="lamp" class.right={is_on_right} aria-hidden="true">
    <svg viewBox="0 0 40 150">
      <path class="flame" d="M9 14H31L27 36H13Z"/>
      <path
        d="M20 2L5 15H35ZM11 35H29L22 43V116L26 122V150H14V122L18 116V43ZM8 50H32V53H8Z"
        fill="#24382f"
      />
    </svg>
  </div>
}
