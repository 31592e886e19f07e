fn Resumes.steps_for(self, home: u32) -> u32 {
  if @find(home) is some(place) { @steps_at(place) } else { 0 }
}

test "a home has its own latest steps, or none" (searches: List<(u8, u16)>) {
  var resumes = Resumes(1), latest = [u32(0); 256]
  for (home, looks) in searches {
    expect resumes.steps_for(home) == 0 or resumes.steps_for(home) == latest[home]
    latest[home] += 1 + u32(looks)
    match resumes.find(home) {
      some(place) => resumes.update(place, latest[home])
      none => resumes.add(home, latest[home], looks % 300)
    }

    expect resumes.steps_for(home) == latest[home]
  }
}

fn after_three_rounds(looks: Int) -> Resumes {
  var resumes = Resumes()
  for _ in 0..3 {
    for home in 1..=2000 {
      if resumes.find(u32(home)) is none { resumes.add(u32(home), 5, looks) }
    }
  }

  resumes
}

test "it grows to hold the homes that are costly to forget, and not for others" {
  costly = after_three_rounds(1000)
  for home in 1..=2000 { expect costly.steps_for(u32(home)) == 5 }
  expect after_three_rounds(3).bits == 6
}
