record A
  N 8
end
record T
  KIND 2
  N 8
end
record W
  filler 10
end
record P
  FROM 8
  TO 8
end
move A.N to T.N
move A to W
move T to W
move A.N to P.FROM
move A.N to P.TO
