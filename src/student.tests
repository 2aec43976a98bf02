// Each value, with the fewest degrees of freedom that have it. These were worked out separately, to
// 30 digits, from the incomplete beta function.
const steps: List<(Int, Figure)> = [
  (1, 12.706),
  (2, 4.303),
  (3, 3.182),
  (4, 2.776),
  (5, 2.571),
  (6, 2.447),
  (7, 2.365),
  (8, 2.306),
  (9, 2.262),
  (10, 2.228),
  (11, 2.201),
  (12, 2.179),
  (13, 2.160),
  (14, 2.145),
  (15, 2.131),
  (16, 2.120),
  (17, 2.110),
  (18, 2.101),
  (19, 2.093),
  (20, 2.086),
  (21, 2.080),
  (22, 2.074),
  (23, 2.069),
  (24, 2.064),
  (25, 2.060),
  (26, 2.056),
  (27, 2.052),
  (28, 2.048),
  (29, 2.045),
  (30, 2.042),
  (31, 2.040),
  (32, 2.037),
  (33, 2.035),
  (34, 2.032),
  (35, 2.030),
  (36, 2.028),
  (37, 2.026),
  (38, 2.024),
  (39, 2.023),
  (40, 2.021),
  (41, 2.020),
  (42, 2.018),
  (43, 2.017),
  (44, 2.015),
  (45, 2.014),
  (46, 2.013),
  (47, 2.012),
  (48, 2.011),
  (49, 2.010),
  (50, 2.009),
  (51, 2.008),
  (52, 2.007),
  (53, 2.006),
  (54, 2.005),
  (55, 2.004),
  (56, 2.003),
  (57, 2.002),
  (59, 2.001),
  (60, 2.000),
  (62, 1.999),
  (63, 1.998),
  (65, 1.997),
  (67, 1.996),
  (68, 1.995),
  (70, 1.994),
  (72, 1.993),
  (75, 1.992),
  (77, 1.991),
  (79, 1.990),
  (82, 1.989),
  (85, 1.988),
  (88, 1.987),
  (91, 1.986),
  (95, 1.985),
  (98, 1.984),
  (102, 1.983),
  (107, 1.982),
  (112, 1.981),
  (117, 1.980),
  (123, 1.979),
  (130, 1.978),
  (137, 1.977),
  (145, 1.976),
  (154, 1.975),
  (165, 1.974),
  (177, 1.973),
  (191, 1.972),
  (207, 1.971),
  (227, 1.970),
  (250, 1.969),
  (280, 1.968),
  (316, 1.967),
  (365, 1.966),
  (430, 1.965),
  (525, 1.964),
  (673, 1.963),
  (937, 1.962),
  (1546, 1.961),
  (4427, 1.960),
]

test "t is right for every number of degrees of freedom that a sale can have" {
  set_time_limit(120s)
  for degrees_of_freedom in 1..10_000 {
    expected = steps.last_where(((fewest, _)) => fewest <= degrees_of_freedom)?.1
    expect t_95(degrees_of_freedom) == expected
  }
}
