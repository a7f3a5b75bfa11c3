// Small files that show how an interval's bytes are lent, saved and spent, from input to output.
import ./helpers { filtered }

test "a service's unused share goes to its teammates before any other team" {
  settings = "rate 300/s\nteam shop 2\n  service cart\n  service search\nteam data\n  service etl"
  input = """
    2027-01-06T10:00:00.1Z etl INFO a................
    2027-01-06T10:00:00.2Z etl INFO b................
    2027-01-06T10:00:00.3Z etl INFO c................
    2027-01-06T10:00:00.4Z cart DEBUG d..............
    2027-01-06T10:00:00.5Z cart INFO e...............
    2027-01-06T10:00:00.6Z search DEBUG f............
    2027-01-06T10:00:00.7Z cart DEBUG g..............
    2027-01-06T10:00:00.8Z cart ERROR h..............

    """
  expect filtered(settings, input) == """
    2027-01-06T10:00:00.1Z etl INFO a................
    2027-01-06T10:00:00.2Z etl INFO b................
    2027-01-06T10:00:00.4Z cart DEBUG d..............
    2027-01-06T10:00:00.5Z cart INFO e...............
    2027-01-06T10:00:00.6Z search DEBUG f............
    2027-01-06T10:00:00.8Z cart ERROR h..............
    2027-01-06T10:00:00.800Z logshare WARN suppressed service=cart lines=1 bytes=50 debug=1
    2027-01-06T10:00:00.800Z logshare WARN suppressed service=etl lines=1 bytes=50 info=1

    """
}

test "a quiet team's share is lent to the other teams by weight" {
  settings = "rate 300/s\nteam shop 2\n  service cart\nteam data 1\n  service etl\nteam office 3\n  service mail"
  input = """
    2027-01-06T10:00:00.1Z etl INFO e1...............
    2027-01-06T10:00:00.2Z etl INFO e2...............
    2027-01-06T10:00:00.3Z etl INFO e3...............
    2027-01-06T10:00:00.4Z cart INFO c4..............
    2027-01-06T10:00:00.5Z cart INFO c5..............
    2027-01-06T10:00:00.6Z cart INFO c6..............
    2027-01-06T10:00:00.7Z cart INFO c7..............
    2027-01-06T10:00:00.8Z cart INFO c8..............

    """
  expect filtered(settings, input) == """
    2027-01-06T10:00:00.1Z etl INFO e1...............
    2027-01-06T10:00:00.2Z etl INFO e2...............
    2027-01-06T10:00:00.4Z cart INFO c4..............
    2027-01-06T10:00:00.5Z cart INFO c5..............
    2027-01-06T10:00:00.6Z cart INFO c6..............
    2027-01-06T10:00:00.7Z cart INFO c7..............
    2027-01-06T10:00:00.800Z logshare WARN suppressed service=cart lines=1 bytes=50 info=1
    2027-01-06T10:00:00.800Z logshare WARN suppressed service=etl lines=1 bytes=50 info=1

    """
}

test "a service saves its unused share, lends what it can't save, and spends it on a burst" {
  settings = "rate 200/s\nburst 100\nteam shop\n  service cart\n  service etl"
  input = """
    2027-01-06T10:00:00.1Z cart INFO a...............
    2027-01-06T10:00:00.2Z etl INFO b................
    2027-01-06T10:00:00.3Z etl INFO c................
    2027-01-06T10:00:00.4Z etl INFO d................
    2027-01-06T10:00:00.5Z etl INFO e................
    2027-01-06T10:00:01.1Z cart INFO f...............
    2027-01-06T10:00:01.2Z etl INFO g................
    2027-01-06T10:00:01.3Z etl INFO h................
    2027-01-06T10:00:01.4Z etl INFO i................
    2027-01-06T10:00:01.5Z etl INFO j................
    2027-01-06T10:00:02.1Z etl INFO k................
    2027-01-06T10:00:02.2Z etl INFO l................
    2027-01-06T10:00:02.3Z cart INFO m...............
    2027-01-06T10:00:02.4Z cart INFO n...............
    2027-01-06T10:00:02.5Z cart INFO o...............
    2027-01-06T10:00:02.6Z cart INFO p...............

    """
  expect filtered(settings, input) == """
    2027-01-06T10:00:00.1Z cart INFO a...............
    2027-01-06T10:00:00.2Z etl INFO b................
    2027-01-06T10:00:00.3Z etl INFO c................
    2027-01-06T10:00:00.500Z logshare WARN suppressed service=etl lines=2 bytes=100 info=2
    2027-01-06T10:00:01.1Z cart INFO f...............
    2027-01-06T10:00:01.2Z etl INFO g................
    2027-01-06T10:00:01.3Z etl INFO h................
    2027-01-06T10:00:01.4Z etl INFO i................
    2027-01-06T10:00:01.500Z logshare WARN suppressed service=etl lines=1 bytes=50 info=1
    2027-01-06T10:00:02.1Z etl INFO k................
    2027-01-06T10:00:02.2Z etl INFO l................
    2027-01-06T10:00:02.3Z cart INFO m...............
    2027-01-06T10:00:02.4Z cart INFO n...............
    2027-01-06T10:00:02.5Z cart INFO o...............
    2027-01-06T10:00:02.600Z logshare WARN suppressed service=cart lines=1 bytes=50 info=1

    """
}

test "a line that can never pass holds back less severe ones, but not shorter ones of its level" {
  settings = "rate 150/s"
  input = """
    2027-01-06T10:00:00.1Z api INFO a................
    2027-01-06T10:00:00.2Z api WARN b..............................................................................................................................
    2027-01-06T10:00:00.3Z api WARN c................
    2027-01-06T10:00:00.4Z api panic d...............
    2027-01-06T10:00:01.1Z api INFO e................

    """
  expect filtered(settings, input) == """
    2027-01-06T10:00:00.3Z api WARN c................
    2027-01-06T10:00:00.4Z api panic d...............
    2027-01-06T10:00:00.400Z logshare WARN suppressed service=api lines=2 bytes=210 info=1 warn=1
    2027-01-06T10:00:01.1Z api INFO e................

    """
}
