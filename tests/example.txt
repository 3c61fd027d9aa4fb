day 0 00:00-07:00 Cottage, commitment(0)
day 0 07:00-07:05 Cottage to Bakery
day 0 07:05-07:35 Bakery, outing(0)
day 0 07:35-07:40 Bakery to Cottage
day 0 07:40-08:45 Cottage, at_home
day 0 08:45-09:00 Cottage to Mill
day 0 09:00-16:30 Mill, commitment(1)
day 0 16:30-16:35 Mill to Inn
day 0 16:35-17:05 Inn, outing(0)
day 0 17:05-18:35 Inn, outing(1)
day 0 18:35-18:55 Inn to Cottage
day 0 18:55-23:00 Cottage, at_home
day 0 23:00-07:00 Cottage, commitment(0)
day 1 07:00-07:05 Cottage to Bakery
day 1 07:05-07:35 Bakery, outing(0)
day 1 07:35-07:40 Bakery to Cottage
day 1 07:40-08:45 Cottage, at_home
day 1 08:45-09:00 Cottage to Mill
day 1 09:00-16:30 Mill, commitment(1)
day 1 16:30-16:35 Mill to Inn
day 1 16:35-17:05 Inn, outing(0)
day 1 17:05-18:35 Inn, outing(1)
day 1 18:35-18:55 Inn to Cottage
day 1 18:55-23:00 Cottage, at_home
day 1 23:00-07:00 Cottage, commitment(0)
day 2 07:00-07:05 Cottage to Bakery
day 2 07:05-07:35 Bakery, outing(0)
day 2 07:35-07:40 Bakery to Cottage
day 2 07:40-08:45 Cottage, at_home
day 2 08:45-09:00 Cottage to Mill
day 2 09:00-16:30 Mill, commitment(1)
day 2 16:30-16:35 Mill to Inn
day 2 16:35-17:05 Inn, outing(0)
day 2 17:05-18:35 Inn, outing(1)
day 2 18:35-18:55 Inn to Cottage
day 2 18:55-23:00 Cottage, at_home
day 2 23:00-07:00 Cottage, commitment(0)
day 3 07:00-07:05 Cottage to Bakery
day 3 07:05-07:35 Bakery, outing(0)
day 3 07:35-07:40 Bakery to Cottage
day 3 07:40-08:45 Cottage, at_home
day 3 08:45-09:00 Cottage to Mill
day 3 09:00-16:30 Mill, commitment(1)
day 3 16:30-16:35 Mill to Inn
day 3 16:35-17:05 Inn, outing(0)
day 3 17:05-18:35 Inn, outing(1)
day 3 18:35-18:55 Inn to Cottage
day 3 18:55-23:00 Cottage, at_home
day 3 23:00-07:00 Cottage, commitment(0)
day 4 07:00-07:05 Cottage to Bakery
day 4 07:05-07:35 Bakery, outing(0)
day 4 07:35-07:40 Bakery to Cottage
day 4 07:40-08:45 Cottage, at_home
day 4 08:45-09:00 Cottage to Mill
day 4 09:00-16:30 Mill, commitment(1)
day 4 16:30-16:35 Mill to Inn
day 4 16:35-17:05 Inn, outing(0)
day 4 17:05-18:35 Inn, outing(1)
day 4 18:35-18:55 Inn to Cottage
day 4 18:55-23:00 Cottage, at_home
day 4 23:00-07:00 Cottage, commitment(0)
day 5 07:00-07:05 Cottage to Bakery
day 5 07:05-07:35 Bakery, outing(0)
day 5 07:35-07:40 Bakery to Cottage
day 5 07:40-11:53 Cottage, at_home
day 5 11:53-12:13 Cottage to Inn
day 5 12:13-12:43 Inn, outing(0)
day 5 12:43-14:13 Inn, outing(1)
day 5 14:13-14:33 Inn to Cottage
day 5 14:33-17:21 Cottage, at_home
day 5 17:21-17:41 Cottage to Inn
day 5 17:41-18:11 Inn, outing(0)
day 5 18:11-18:31 Inn to Cottage
day 5 18:31-23:00 Cottage, at_home
day 5 23:00-07:00 Cottage, commitment(0)
day 6 07:00-07:05 Cottage to Bakery
day 6 07:05-07:35 Bakery, outing(0)
day 6 07:35-07:40 Bakery to Cottage
day 6 07:40-12:06 Cottage, at_home
day 6 12:06-12:26 Cottage to Inn
day 6 12:26-12:56 Inn, outing(0)
day 6 12:56-14:26 Inn, outing(1)
day 6 14:26-14:46 Inn to Cottage
day 6 14:46-17:40 Cottage, at_home
day 6 17:40-18:00 Cottage to Inn
day 6 18:00-18:30 Inn, outing(0)
day 6 18:30-18:50 Inn to Cottage
day 6 18:50-23:00 Cottage, at_home
day 6 23:00-07:00 Cottage, commitment(0)
day 7 07:00-07:05 Cottage to Bakery
day 7 07:05-07:35 Bakery, outing(0)
day 7 07:35-07:40 Bakery to Cottage
day 7 07:40-08:45 Cottage, at_home
day 7 08:45-09:00 Cottage to Mill
day 7 09:00-16:30 Mill, commitment(1)
day 7 16:30-16:35 Mill to Inn
day 7 16:35-17:05 Inn, outing(0)
day 7 17:05-18:35 Inn, outing(1)
day 7 18:35-18:55 Inn to Cottage
day 7 18:55-21:10 Cottage, at_home
day 7 21:10-21:30 Cottage to Inn
day 7 21:30-22:00 Inn, outing(0)
day 7 22:00-22:20 Inn to Cottage
day 7 22:20-23:00 Cottage, at_home
day 7 23:00-07:00 Cottage, commitment(0)
day 8 07:00-07:05 Cottage to Bakery
day 8 07:05-07:35 Bakery, outing(0)
day 8 07:35-07:40 Bakery to Cottage
day 8 07:40-08:45 Cottage, at_home
day 8 08:45-09:00 Cottage to Mill
day 8 09:00-16:30 Mill, commitment(1)
day 8 16:30-16:35 Mill to Inn
day 8 16:35-17:05 Inn, outing(0)
day 8 17:05-18:35 Inn, outing(1)
day 8 18:35-18:55 Inn to Cottage
day 8 18:55-21:13 Cottage, at_home
day 8 21:13-21:33 Cottage to Inn
day 8 21:33-22:03 Inn, outing(0)
day 8 22:03-22:23 Inn to Cottage
day 8 22:23-23:00 Cottage, at_home
day 8 23:00-07:00 Cottage, commitment(0)
day 9 07:00-07:05 Cottage to Bakery
day 9 07:05-07:35 Bakery, outing(0)
day 9 07:35-07:40 Bakery to Cottage
day 9 07:40-08:45 Cottage, at_home
day 9 08:45-09:00 Cottage to Mill
day 9 09:00-16:30 Mill, commitment(1)
day 9 16:30-16:35 Mill to Inn
day 9 16:35-17:05 Inn, outing(0)
day 9 17:05-18:35 Inn, outing(1)
day 9 18:35-18:55 Inn to Cottage
day 9 18:55-23:00 Cottage, at_home
day 9 23:00-07:00 Cottage, commitment(0)
day 10 07:00-07:05 Cottage to Bakery
day 10 07:05-07:35 Bakery, outing(0)
day 10 07:35-07:40 Bakery to Cottage
day 10 07:40-08:45 Cottage, at_home
day 10 08:45-09:00 Cottage to Mill
day 10 09:00-16:30 Mill, commitment(1)
day 10 16:30-16:35 Mill to Inn
day 10 16:35-17:05 Inn, outing(0)
day 10 17:05-18:35 Inn, outing(1)
day 10 18:35-18:55 Inn to Cottage
day 10 18:55-21:48 Cottage, at_home
day 10 21:48-22:08 Cottage to Inn
day 10 22:08-22:38 Inn, outing(0)
day 10 22:38-22:58 Inn to Cottage
day 10 22:58-23:00 Cottage, at_home
day 10 23:00-07:00 Cottage, commitment(0)
day 11 07:00-07:05 Cottage to Bakery
day 11 07:05-07:35 Bakery, outing(0)
day 11 07:35-07:40 Bakery to Cottage
day 11 07:40-08:45 Cottage, at_home
day 11 08:45-09:00 Cottage to Mill
day 11 09:00-16:30 Mill, commitment(1)
day 11 16:30-16:35 Mill to Inn
day 11 16:35-17:05 Inn, outing(0)
day 11 17:05-18:35 Inn, outing(1)
day 11 18:35-18:55 Inn to Cottage
day 11 18:55-23:00 Cottage, at_home
day 11 23:00-07:00 Cottage, commitment(0)
day 12 07:00-07:05 Cottage to Bakery
day 12 07:05-07:35 Bakery, outing(0)
day 12 07:35-07:40 Bakery to Cottage
day 12 07:40-11:49 Cottage, at_home
day 12 11:49-12:09 Cottage to Inn
day 12 12:09-12:39 Inn, outing(0)
day 12 12:39-14:09 Inn, outing(1)
day 12 14:09-14:29 Inn to Cottage
day 12 14:29-17:09 Cottage, at_home
day 12 17:09-17:29 Cottage to Inn
day 12 17:29-17:59 Inn, outing(0)
day 12 17:59-18:19 Inn to Cottage
day 12 18:19-23:00 Cottage, at_home
day 12 23:00-07:00 Cottage, commitment(0)
day 13 07:00-07:05 Cottage to Bakery
day 13 07:05-07:35 Bakery, outing(0)
day 13 07:35-07:40 Bakery to Cottage
day 13 07:40-11:40 Cottage, at_home
day 13 11:40-12:00 Cottage to Inn
day 13 12:00-13:30 Inn, outing(1)
day 13 13:30-14:00 Inn, outing(0)
day 13 14:00-14:20 Inn to Cottage
day 13 14:20-19:57 Cottage, at_home
day 13 19:57-20:17 Cottage to Inn
day 13 20:17-20:47 Inn, outing(0)
day 13 20:47-21:07 Inn to Cottage
day 13 21:07-23:00 Cottage, at_home
day 13 23:00-00:00 Cottage, commitment(0)
