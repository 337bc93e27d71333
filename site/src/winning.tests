// Weather that wins each of the five wagers. These were worked out by hand, and not by the planner.
import ./weather { Weather }

// Each of these is at par.
pub const coat: List<Weather> = [Weather { warmth: 1 }, Weather { gust: 1 }, Weather { shade: 2 }]

pub const miser: List<Weather> = [
  Weather { gust: 1, warmth: 1 },
  Weather { gust: 1, shade: 2 },
  Weather { gust: 1, warmth: 1 },
  Weather { gust: 1 },
]

pub const runaway: List<Weather> = [
  Weather { gust: 1 },
  Weather { shade: 1, warmth: 1 },
  Weather { gust: 1, shade: 1 },
  Weather { gust: 1 },
]

pub const duelist: List<Weather> = [
  Weather { warmth: 3 },
  Weather { gust: 2 },
  Weather {},
  Weather { gust: 1, shade: 2 },
  Weather { shade: 1, warmth: 1 },
]

pub const skeptic: List<Weather> = [
  Weather { gust: 1 },
  Weather { shade: 1 },
  Weather { gust: 1, shade: 1 },
  Weather { warmth: 2 },
  Weather { gust: 1, shade: 1 },
]

pub const skeptic_another_way: List<Weather> = [
  Weather { gust: 1 },
  Weather { warmth: 1 },
  Weather { gust: 1, shade: 1 },
  Weather { shade: 1, warmth: 1 },
  Weather { gust: 1, shade: 1 },
]

// This takes two breaths more than par.
pub const coat_over_par: List<Weather> = [
  Weather { warmth: 1 },
  Weather { gust: 2 },
  Weather { shade: 2, warmth: 1 },
]
