% The ways to put six queens on a 6 by 6 board, as the column of each row's queen.
queens(Board) :- place([1, 2, 3, 4, 5, 6], [], Board).

place([], Board, Board).
place(Free, Placed, Board) :-
  select(Column, Free, Left), is_safe(Column, 1, Placed), place(Left, [Column | Placed], Board).

select(X, [X | Rest], Rest).
select(X, [Y | Rest], [Y | Left]) :- select(X, Rest, Left).

is_safe(_, _, []).
is_safe(Column, Distance, [Other | Others]) :-
  plus(Column, Distance, Up), differ(Up, Other),
  plus(Other, Distance, Down), differ(Down, Column),
  plus(Distance, 1, Next), is_safe(Column, Next, Others).

differ(X, X) :- !, less(1, 0).
differ(_, _).

% Sums the numbers below 100,000 in steps of 1, 2 and 3, and writes each to a log that nobody reads.
% The choice of step still holds _Log, so only an early reset lets the log be collected.
sums(sum(Step, Sum)) :- select(Step, [1, 2, 3], _), add_up(0, 100000, Step, _Log, 0, Sum).

add_up(N, Limit, Step, [N | Log], SoFar, Sum) :-
  less(N, Limit), !,
  plus(SoFar, N, More), plus(N, Step, Next), add_up(Next, Limit, Step, Log, More, Sum).
add_up(_, _, _, [], Sum, Sum).
