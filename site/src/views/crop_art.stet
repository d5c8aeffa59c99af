// A small drawing of each crop. The style sheet has their colors.
import ../rules/crop { Crop }

// These are SVG paths on a 40 by 40 grid, and are painted in this order.
data Drawing { stems: Str = "", leaves: Str = "", body: Str, marks: Str = "" }

pub view CropArt(crop: Crop) {
  art = drawing(crop)

  <svg class="crop-art" data-crop={crop.name} viewBox="0 0 40 40" aria-hidden="true">
    <path class="stems" d={art.stems}/>
    <path class="leaves" d={art.leaves}/>
    <path class="body" d={art.body}/>
    <path class="marks" d={art.marks}/>
  </svg>
}

fn drawing(crop: Crop) -> Drawing {
  match crop {
    :wheat => Drawing {
      stems: "M20 38V10",
      body: "M20 31q-8 0-8-8q8 0 8 8q0-8 8-8q0 8-8 8M20 24q-8 0-8-8q8 0 8 8q0-8 8-8q0 8-8 8M20 17q-7 0-7-8q7 0 7 8q0-8 7-8q0 8-7 8M20 11q-5-4 0-9q5 5 0 9",
    }
    :barley => Drawing {
      stems: "M20 38V3M15 25L7 9M25 25L33 9M15 19L11 5M25 19L29 5M17 14L15 3M23 14L25 3",
      body: "M20 32q-7-1-6-9q6 2 6 9q0-7 6-9q1 8-6 9M20 26q-7-1-6-9q6 2 6 9q0-7 6-9q1 8-6 9M20 20q-6-1-5-9q5 2 5 9q0-7 5-9q1 8-5 9",
    }
    :maize => Drawing {
      leaves: "M20 38Q8 36 5 15Q16 20 20 38Q24 20 35 15Q32 36 20 38",
      body: "M20 2c6 0 7 12 6 21L20 35L14 23c-1-9 0-21 6-21",
      marks: "M18 5v22M22 5v22M15 10h10M14 15h12M14 20h12",
    }
    :lettuce => Drawing {
      leaves: "M20 36Q4 35 3 19q5-3 8 0L20 30L29 19q3-3 8 0Q36 35 20 36",
      body: "M20 35Q9 30 8 16q-1-6 5-6q1-6 7-4q6-2 7 4q6 0 5 6Q31 30 20 35",
      marks: "M20 33V13M20 27l-6-8M20 27l6-8",
    }
    :bean => Drawing {
      body: "M27 5c8 1 10 12 3 22S10 39 6 32s3-11 8-14s4-14 13-13",
      marks: "M16 21q3-2 4-5M27 11l1 2M28 19l-1 2M21 28l2-1M13 30h2",
    }
    :cabbage => Drawing {
      leaves: "M20 37Q1 36 2 16q9-2 18 10q9-12 18-10Q39 36 20 37",
      body: "M20 6a13 14 0 1 0 .1 0",
      marks: "M20 33Q21 15 11 11M19 21q3-8 10-9M21 28q5-7 11-8",
    }
    :kale => Drawing {
      stems: "M20 38V28",
      body: "M20 32q-7 2-7-3q-6-1-3-6q-4-4 1-7q-2-6 4-7q1-6 5-7q4 1 5 7q6 1 4 7q5 3 1 7q3 5-3 6q0 5-7 3",
      marks: "M20 31V8M20 27l-6-5M20 27l6-5M20 19l-5-5M20 19l5-5",
    }
    :rice => Drawing {
      stems: "M12 38C12 18 15 5 24 6q8 1 8 16",
      leaves: "M12 37Q4 28 3 14Q11 22 12 37Q16 26 23 22Q20 32 12 37",
      body: "M19 7q5 3 2 9q-5-4-2-9M24 6q5 4 1 10q-5-5-1-10M28 7q7 0 8 7q-7-1-8-7M31 14q1 7-5 9q-1-7 5-9M32 16q6 2 5 9q-6-3-5-9M32 22q3 6-1 10q-4-5 1-10",
    }
    :pea => Drawing {
      stems: "M7 11Q3 5 10 3",
      leaves: "M6 9Q30 8 37 35Q8 38 6 9",
      body: "M14 13a4 4 0 1 0 .1 0M21 18a4 4 0 1 0 .1 0M28 24a4 4 0 1 0 .1 0",
    }
    :beet => Drawing {
      leaves: "M20 18Q8 15 9 3Q19 5 20 18Q21 5 31 3Q32 15 20 18",
      body: "M20 15c14 0 14 15 3 19l-3 5l-3-5c-11-4-11-19 3-19",
      marks: "M14 22q0 5 3 7",
    }
    :chard => Drawing {
      leaves: "M20 30C2 27 8 5 20 2C32 5 38 27 20 30",
      body: "M17.5 38L19.3 25L12 17L19.4 22V17L15 11L19.5 14L20 5L20.5 14L25 11L20.6 17V22L28 17L20.7 25L22.5 38Z",
    }
    :onion => Drawing {
      stems: "M20 13V2M19 13Q17 7 13 4M21 13Q23 7 27 4M17 36l-2 3M20 36v3M23 36l2 3",
      body: "M18 11h4c0 5 11 6 11 15c0 14-26 14-26 0c0-9 11-10 11-15",
      marks: "M18 16q-9 10-2 18M22 16q9 10 2 18",
    }
    :tomato => Drawing {
      stems: "M20 11q0-5 3-7",
      leaves: "M20 14L8 7l9 1l3-3l3 3l9-1Z",
      body: "M20 13C40 4 42 36 20 36S0 4 20 13",
      marks: "M10 20q0-3 3-4",
    }
    :pumpkin => Drawing {
      stems: "M20 12q-1-6 4-8M21 10q5-4 9-1",
      body: "M20 12C42 4 44 38 20 35C-4 38-2 4 20 12",
      marks: "M17 14q-8 10-1 19M23 14q8 10 1 19",
    }
    :squash => Drawing {
      stems: "M11 8L5 10",
      body: "M10 6C24-1 24 12 29 17c12 14-3 25-11 18c-7-6 0-14 0-20c0-5-5-4-7-4Z",
      marks: "M23 19q-3 8 0 13M27 21q3 6 1 11",
    }
    :carrot => Drawing {
      leaves: "M25 15Q21 6 26 1q3 6 0 12q4-8 10-9q-1 7-8 10q6-3 11 0q-5 5-14 1",
      body: "M19 12c5-3 12 4 9 9C24 28 10 36 4 37C5 30 12 17 19 12",
      marks: "M16 18l4 3M19 27l-3-3M11 27l2 2",
    }
  }
}
