test "a box that's a twentieth as thick as it's long isn't stretched, however that's rounded" {
  for hundredths in 1..1000 {
    (short, long) = (F32(F64(hundredths) / 100), F32(F64(hundredths) / 5))
    expect not Stretch.of(Bounds.around(vec3(7, -3, 0), vec3(long, short, short))).is_flat()
  }
}
