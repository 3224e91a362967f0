Home policy

1. We cover [flood] or [storm] and [the home is occupied].

2. We cover [theft] and [forced entry] unless [the alarm was off].

3. We pay if [a pipe bursts] or [a tank leaks], unless [the home is empty]
and [the heating is off] or [the pipes were not drained].

4. We cover [fire] or [smoke] unless it was started on purpose.

5. We cover [hail] or [snow] or [ice] or [wind] or [rain] or [lightning]
or [falling trees] and [the roof is sound] unless [the home is being built].

6. We cover ([theft] or [damage]) excluding [wear], [rot] or [vermin].
