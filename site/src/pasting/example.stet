// A small piece of the real sky, to show what a catalog looks like.

pub const orion = """
  name, ra, dec, mag, type, size
  # A few of Orion's stars. With so few, try a field of 7 degrees.
  Rigel, 05:14:32, -08:12:06, 0.1
  Betelgeuse, 05:55:10, +07:24:25, 0.5
  Bellatrix, 05:25:08, +06:20:59, 1.6
  Alnilam, 05:36:13, -01:12:07, 1.7
  Alnitak, 05:40:46, -01:56:34, 1.8
  Saiph, 05:47:45, -09:40:11, 2.1
  Mintaka, 05:32:00, -00:17:57, 2.2
  Hatysa, 05:35:26, -05:54:36, 2.8
  Eta Orionis, 05:24:29, -02:23:50, 3.4
  Sigma Orionis, 05:38:45, -02:36:00, 3.8
  42 Orionis, 05:35:23, -04:50:18, 4.6
  Upsilon Orionis, 05:31:56, -07:18:06, 4.6
  49 Orionis, 05:38:53, -07:12:47, 4.8
  56 Orionis, 05:52:26, +01:51:18, 4.8
  51 Orionis, 05:42:29, +01:28:29, 4.9
  HR 1952, 05:40:51, -01:07:44, 5.0
  45 Orionis, 05:35:39, -04:51:22, 5.2
  # A line with a type is a target.
  Orion Nebula, 05:35:17, -05:23:28, 4.0, nebula, 65
  Flame Nebula, 05:41:43, -01:51:00, , nebula, 30
  M78, 05:46:46, +00:04:45, 8.3, nebula, 8
  NGC 2112, 05:53:45, +00:24:36, 9.1, cluster, 11
  """
