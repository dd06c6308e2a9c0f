import ./helpers

test "each command is listed with its own device, channel and delay" {
  shot = helpers.shot_of("""
    device ttl clock 1 kHz rows 9 delay 1 ms
    device dac clock 2 kHz rows 9
    digital camera on ttl
    digital shutter on ttl on_delay 2 ms off_delay 4 ms
    analog coil on dac range 0 A to 30 A bits 4 delay 0.5 ms
    stage a for 10 ms
      ramp coil to 9 A until end within 3 A
      pulse shutter for 6 ms
      set camera to on at 1 ms / 3
    """)
  expect commands(shot) == """
    device,channel,line,code,time_s,delay_s,tick
    ttl,camera,9,1,0.000333333333333333,0.001,4
    ttl,shutter,8,1,0,0.003,2
    ttl,shutter,8,0,0.006,0.005,6
    dac,coil,7,ramp,0,0.0005,9
    dac,coil,7,5,0.01,0.0005,29

    """
}
