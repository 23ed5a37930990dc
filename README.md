# Slide Rule Scale Maker

`sliderule` graduates slide rule scales. `sliderule scales` lists them.
