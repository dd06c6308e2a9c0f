# Cools rubidium-87 in a magnetic trap, lets it fall, and takes an absorption image.
# Scanning the time of flight gives the cloud's temperature.

device pulser clock 10 MHz  rows 4096 delay 200 ns
device dac    clock 100 kHz rows 512  delay 20 us
device synth  clock 1 MHz   rows 256  delay 5 us

digital cooling_shutter on pulser on_delay 2.5 ms off_delay 1.8 ms
digital probe_shutter   on pulser delay 3 ms
digital pump            on pulser
digital probe           on pulser
digital camera          on pulser delay 15 us

analog coils    on dac   range 0 A to 200 A       bits 16 delay 100 us
analog detuning on dac   range -100 MHz to 0 MHz  bits 16 idle -15 MHz
analog power    on dac   range 0 mW to 300 mW     bits 12
analog knife    on synth range 0 MHz to 50 MHz    bits 32 idle 30 MHz

let exposure = 100 us
scan tof from 5 ms to 20 ms step 5 ms

stage load for 2 s
  set cooling_shutter to on
  set coils to 20 A
  set power to 250 mW

stage compress for 30 ms
  ramp coils to 50 A until end within 0.5 A smooth
  ramp detuning to -30 MHz until end within 250 kHz

stage molasses for 8 ms
  set coils to 0 A
  ramp detuning to -80 MHz for 6 ms within 1 MHz
  ramp power to 20 mW until end within 5 mW exponential 3 ms
  set cooling_shutter to off at end

stage pumping for 1 ms
  pulse pump for 400 us at 200 us

stage trap for 300 ms
  ramp coils from 80 A to 180 A for 200 ms within 0.5 A smooth

stage evaporate for 12 s
  ramp knife to 2 MHz until end within 100 kHz exponential 4 s

stage fall for tof
  set coils to 0 A

stage image until flash.end + 2 ms
  pulse probe for exposure as flash
  pulse camera at flash.start - 20 us until flash.end + 20 us
  pulse probe_shutter at flash.start - 1 ms until flash.end + 1 ms
